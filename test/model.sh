# A model for the scripts. It loads, does what $1 says, and waits. At the signal it does what $2
# says, and exits. `save SIZE` pads the restart file with a hole.
t=$LONGRUN_FROM
save() {
  t=$((t + 10))
  echo $t > "$LONGRUN_FOLDER/r$t"
  echo $t > "$LONGRUN_FOLDER/o$t"
  [ -z "$1" ] || truncate -s "$1" "$LONGRUN_FOLDER/r$t"
  echo "saved $t r$t o$t" >> "$LONGRUN_REPORT"
}
trap "${2:-:}; exit 0" USR1
echo "loaded $t" >> "$LONGRUN_REPORT"
eval "$1"
while [ $t -lt "$LONGRUN_UNTIL" ]; do sleep 0.1; done
