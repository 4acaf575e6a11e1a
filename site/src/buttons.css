/* These let Main keep the focus in the tray through any click. The controls' look is in style.css. */

/* A grayed-out button would swallow the press before Main heard it. */
button:disabled { pointer-events: none }

/* A switch's box takes the clicks on its words, since a label that's clicked always moves the focus. */
.switch { position: relative }
.switch input::after { content: ""; position: absolute; inset: 0 }
