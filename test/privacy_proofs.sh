#!/bin/sh
# Fails if a query has no proof in src/privacy.stet. The list of people can't have one, since it
# isn't passed the saved data.
cd "$(dirname "$0")/../src" || exit
queries=$(grep -o '^export query [a-z0-9_]*' *.stet | sed 's/stet:export query //')
[ -n "$queries" ] || { echo "No queries were found."; exit 1; }

status=0
for query in $queries; do
  if [ "$query" != people.list ] && ! grep -qF "world => $query(" privacy.stet; then
    echo "$query has no proof in src/privacy.stet."
    status=1
  fi
done
exit $status
