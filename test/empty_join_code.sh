#!/bin/sh
# A join code that's set but empty stops the server, before it touches its data. This is a script
# because a scene can't set a variable to nothing.
JOIN_CODE= timeout 30 "$PROGRAM" 2>server.log
test $? -eq 2 && grep -q JOIN_CODE server.log && test ! -e data
