/* The tray floats on the pond, whose depth is set in camera.stet. */
.tray {
  position: absolute;
  inset: auto 0 0;
  height: 148px;
  padding: 20px 12px 0;
  text-align: center;
  container-type: inline-size;
}

.word-bar {
  display: flex;
  align-items: center;
  gap: 4px;
  max-width: 30rem;
  margin: 0 auto 8px;
  padding: 7px;
  border: 1px solid #ffffff30;
  border-radius: 99px;
  background: #061a1ed0;
  transition: border-color 0.2s, box-shadow 0.2s;
}

.word-bar.is-word { border-color: var(--safe); box-shadow: 0 0 22px #b5f07e50 }
.word-bar button { flex: none; border-radius: 99px }
.word-bar p { flex: 1; min-width: 0; margin: 0; overflow: hidden; white-space: nowrap }

.hint { gap: 3px; padding-inline: 10px; color: #ffd37a }
.prompt { color: var(--faint); text-overflow: ellipsis }

.word { font-size: clamp(1.1rem, 5vw, 1.6rem); font-weight: 700; letter-spacing: 0.14em; line-height: 1.2 }
.word s { color: var(--dry) }
.is-word .word { color: var(--safe) }

/* A phone needs the room for four buttons and the widest eight letters. */
@container (width < 29rem) {
  .word-bar { gap: 0; margin-inline: -8px; padding-inline: 3px 5px }
  .word-bar button { min-width: 40px; padding-inline: 0 }
  .word-bar .icon { width: 40px }
  .word-bar .primary { padding-inline: 10px }
  .word { font-size: max(1rem, 5.4cqw); letter-spacing: 0.04em }
}

[role="status"] { max-width: 36rem; margin: 0 auto; line-height: 1.3; text-wrap: balance; text-shadow: 0 1px 3px #03151a }
