# Counts the work of searches, for the scripts in test/. The count is the same on every run.
# A script sets `file` to the module that has its loads, and ends with `exit $status`.

status=0

# With `cost=peak_bytes`, these count the most memory that a call holds, in place of its work.
cost=work

# measure MODULE LOAD CALLS prints each call's answer and cost, apart from making the lists.
measure() {
  stet eval "$file" --cost --json --for 10m "$2.run(:$1, each(:nothing, $3))" < /dev/null |
    tr '{' '\n' |
    sed -n 's/.*"results":\["\([-0-9]*\)"\].*"ending":"finished".*"'$cost'":\([0-9]*\).*/\1 \2/p' |
    awk 'NR == 1 { lists = $2 } NR > 1 { printf "%s %.0f\n", $1, $2 - lists }'
}

# measure_one MODULE LOAD CALL sets `given` to the call's answer, and `spent` to its cost.
measure_one() {
  measured=$(measure "$@")
  test -n "$measured" || { echo "  FAILED: $*: the call didn't end" >&2; return 1; }
  given=${measured% *}
  spent=${measured#* }
}

# cost_of MODULE LOAD CALL prints the call's cost.
cost_of() {
  measure_one "$@" && echo "$spent"
}

# Checks a table whose rows have a module, a named load, a call, its answer and a limit on its cost.
check_named() {
  while read -r module case call answer limit; do
    measure_one "$module" "named(:$case)" ":$call" || { status=1; continue; }
    echo "$module, $case: $call gives $given, and its $cost is $spent"
    test "$given" -eq "$answer" || failed "the answer should be $answer"
    test "$spent" -le "$limit" || failed "the limit is $limit"
  done
}

# check_drawn COUNT CALLS LIMIT puts that many drawn loads to both modules. LIMIT is an expression
# of `load`, which gives the most that any one call may cost.
check_drawn() {
  calls=$(echo "$2" | tr ',' '\n' | wc -l)
  for seed in $(seq "$1"); do
    limit=$(stet eval "$file" --json "load = drawn($seed); $3" < /dev/null |
      sed -n 's/.*"results":\["\([0-9]*\)"\].*/\1/p')
    for module in any_type whole_numbers; do
      works=$(measure "$module" "drawn($seed)" "$2" | cut -d ' ' -f 2)
      name="$module, drawn($seed)"
      test "$(echo "$works" | wc -w)" -eq "$calls" || failed "$name: a call didn't end"
      for work in $works; do
        test "$work" -le "$limit" || failed "$name: its $cost is $work, and the limit is $limit"
      done
    done
  done

  echo "$1 drawn loads were tried"
}

failed() {
  echo "  FAILED: $1"
  status=1
}
