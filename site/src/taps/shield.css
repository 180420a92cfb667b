/* It reaches a little past the button, since a second tap is never quite where the first was. */
.shield { position: fixed; z-index: 3; box-sizing: content-box; margin: -0.75rem; padding: 0.75rem; touch-action: manipulation; user-select: none; }
