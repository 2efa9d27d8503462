# A job that counts to $1, at five steps a second, and can save how far it has got.
step=0
if [ -n "$FILL_RESTORE" ]; then step=$(cat "$FILL_RESTORE/step"); fi

while [ "$step" -lt "$1" ]; do
  if [ -d "$FILL_SAVE" ]; then
    echo "$step" > "$FILL_SAVE/step" || exit 1
    exit 75
  fi

  sleep 0.2
  step=$((step + 1))
done

echo "counted to $step on $FILL_NODES" > "$FILL_OUTPUT/answer"
