#!/bin/sh
# Starts Chromium for test/play.sh, with its network service inside the browser's own process.
# As a separate process, that outlives the browser, and may save its state in the profile
# just as the profile is being removed, which fails the script with ENOTEMPTY.
exec chromium --enable-features=NetworkServiceInProcess2 "$@"
