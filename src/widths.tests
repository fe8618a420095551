expect nominal("ЖШЩЮ", 100) >= 394  // That's its width in Times.
