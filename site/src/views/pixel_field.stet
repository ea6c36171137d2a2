// A field for a number of pixels.
