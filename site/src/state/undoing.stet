// Undo and redo while she's in a field.
