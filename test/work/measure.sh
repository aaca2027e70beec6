# Counts the work of searches, for the scripts in test/. The count is the same on every run.
# A script sets `file` to the module that has its loads, and ends with `exit $status`.

status=0

# measure MODULE LOAD CALLS prints each call's answer and units of work, apart from making the lists.
measure() {
  stet eval "$file" --cost --json --for 10m "$2.run(:$1, each(:nothing, $3))" < /dev/null |
    tr '{' '\n' |
    sed -n 's/.*"results":\["\([0-9]*\)"\].*"ending":"finished","work":\([0-9]*\).*/\1 \2/p' |
    awk 'NR == 1 { lists = $2 } NR > 1 { printf "%s %.0f\n", $1, $2 - lists }'
}

# Checks a table whose rows have a module, a named load, a call, its answer and a limit on its work.
check_named() {
  while read -r module case call answer limit; do
    set -- $(measure "$module" "named(:$case)" ":$call")
    echo "$module, $case: the answer is $1, after $2 units of work"
    test "$1" -eq "$answer" || failed "the answer should be $answer"
    test "$2" -le "$limit" || failed "the limit is $limit"
  done
}

failed() {
  echo "  FAILED: $1"
  status=1
}
