/* One button takes another's place as counting begins. At one width, they wrap alike, and so don't
   move the drawer (see taps/steady.stet). */
header :global(button) { width: 13.5rem; }
