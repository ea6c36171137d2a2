.editor { height: 100dvh }
