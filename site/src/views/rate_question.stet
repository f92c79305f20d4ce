// Asks what the scenes and pins should keep at a new frame rate.
