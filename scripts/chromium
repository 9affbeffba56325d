#!/bin/sh
# Chromium, for test/play.sh, with its network service inside its main process.
# screenshots.mjs ends by killing that process and removing the profile at once. A separate network
# process lives on for a moment and saves its state there, which can fail the removal with ENOTEMPTY.
exec "$REAL_CHROME" --enable-features=NetworkServiceInProcess2 "$@"
