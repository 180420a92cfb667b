/* Another tab can start the recount over while it's scrolled down to the coins. */
.alert { position: sticky; top: 0; z-index: 1; margin: 0; background: #fde68a; color: #26221b; font-weight: 600; }
