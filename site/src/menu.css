/* All four buttons fit on one line of the panel. */
.buttons { --gap: 5px }
.buttons > button:not(.icon) { padding-inline: 8px }
