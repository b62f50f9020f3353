#!/bin/sh
# Starts the built server, opens its first screen in Chromium, and saves a picture in tmp/frames.png.
# It fails on a 500, or if the page is blank, or logs or throws an error.
# It's skipped if Chromium doesn't start. To have it fail instead, as in CI, remove --skip-without-chromium.

# In a process of its own, Chromium's network service outlives the browser, and writes to the profile
# while that's being deleted, which then fails with ENOTEMPTY. So this keeps it inside the browser.
if real=$(command -v chromium); then
  launchers=$(mktemp -d) || exit
  printf '#!/bin/sh\nexec "%s" --enable-features=NetworkServiceInProcess2 "$@"\n' "$real" >"$launchers/chromium"
  chmod +x "$launchers/chromium"
  PATH="$launchers:$PATH"
fi

cd "$(dirname "$0")/.." || exit
exec node "$STET_ROOT/web/browser/screenshots.mjs" --skip-without-chromium "$PROGRAM" tmp/frames.png
