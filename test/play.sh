#!/bin/sh
# Starts the built server, opens its first screen in Chromium, and saves a picture in tmp/frames.png.
# It fails on a 500, or if the page is blank, or logs or throws an error.
# It's skipped if Chromium doesn't start. To have it fail instead, as in CI, remove --skip-without-chromium.
cd "$(dirname "$0")/.." || exit

# Stet's script deletes Chromium's profile at the end. On a busy machine Chromium is still writing to it,
# and the script fails with ENOTEMPTY whatever the page did. So the profile goes in another folder,
# under TMPDIR, which `stet test` removes afterwards.
REAL_CHROME=${CHROME:-$(command -v chromium)}
if [ -n "$REAL_CHROME" ]; then
  scratch=$(mktemp -d) || exit
  export REAL_CHROME CHROME="$scratch/chromium"
  cat > "$CHROME" <<'END'
#!/bin/sh
for arg; do
  shift
  case $arg in --user-data-dir=*) arg="--user-data-dir=$(dirname "$0")/profile" ;; esac
  set -- "$@" "$arg"
done
exec "$REAL_CHROME" "$@"
END
  chmod +x "$CHROME" || exit
fi

exec node "$STET_ROOT/web/browser/screenshots.mjs" --skip-without-chromium "$PROGRAM" tmp/frames.png
