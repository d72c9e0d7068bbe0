#!/bin/sh
# Also resets the graphics on the way to each view, and with the page's canvases kept off the GPU.
# Run it from the project's top.
stet build && SITE=site/tmp/site exec test/reset_graphics.py --thorough
