#!/bin/sh
# A plan that couldn't be written mustn't look like a success.
if [ ! -c /dev/full ]; then
  echo "there's no /dev/full" > "$SKIP_FILE"
  exit 0
fi

"$PROGRAM" plan examples/order.json > /dev/full
[ $? -eq 3 ]
