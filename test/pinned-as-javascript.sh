#!/bin/sh
# Tests run as native code, but the page invents its counties in JavaScript, with that language's
# own floating-point functions. So this checks the same pins there.
exec stet test --js site/src/invent/pinned.tests
