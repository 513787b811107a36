#!/bin/sh
# A toy model, and an example of what longrun expects of a real one. It follows the water in a
# reservoir through a storm. A step is one simulated hour, and takes a tenth of a second.
set -e

if [ -n "$LONGRUN_RESTART" ]; then
  read -r hour level < "$LONGRUN_RESTART"
else
  hour=$LONGRUN_FROM
  level=1000
fi

# Be ready for the request to save before saying "loaded".
asked=no
trap 'asked=yes' USR1
echo "loaded $hour" >> "$LONGRUN_REPORT"

cd "$LONGRUN_FOLDER"
saved=$hour
while [ "$hour" -lt "$LONGRUN_UNTIL" ]; do
  sleep 0.1
  hour=$((hour + 1))
  rain=$((hour % 48 < 12 ? 400 : 20))
  level=$((level + rain - level / 10))
  echo "$hour,$level" >> "levels-$saved.csv"

  is_last=$asked
  if [ $((hour % 24)) = 0 ] || [ $hour = "$LONGRUN_UNTIL" ] || [ $is_last = yes ]; then
    echo "$hour $level" > "state-$hour"

    # Report a save only when both files are complete, and never touch them again.
    echo "saved $hour state-$hour levels-$saved.csv" >> "$LONGRUN_REPORT"
    saved=$hour
  fi

  if [ $is_last = yes ]; then break; fi
done
