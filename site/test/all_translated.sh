#!/bin/sh
# A sentence that's added or reworded shows in English until it's translated. The build only warns
# of that, and lists those sentences beside the site.
set -e
test -f "$SITE/index.es.html"
missing="$SITE/../es.missing.json"
if [ -e "$missing" ]; then
  echo "These have no Spanish in catalogs/es.json:"
  cat "$missing"
  exit 1
fi
