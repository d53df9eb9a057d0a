#!/bin/sh
# "No rule was broken" is worth something only if a broken rule would be reported. The real nodes
# break none, so this plants one bug at a time in a copy of the source, builds that without its
# proofs, and checks what each command prints and how it exits.
set -eu

project=$(cd "$(dirname "$0")/.." && pwd)

fail() {
  echo "$bug: $1"
  cat out
  exit 1
}

# plant BUG FILE OLD NEW: builds ./faulty, with NEW in place of the one line's OLD in src/FILE.
# Until the next bug, every command is given $options.
plant() {
  bug=$1
  options=
  : > out
  rm -rf copy
  mkdir -p copy/src
  cp "$project/package.stet" copy
  cp "$project"/src/*.stet copy/src
  OLD=$3 NEW=$4 awk '
    at = index($0, ENVIRON["OLD"]) {
      $0 = substr($0, 1, at - 1) ENVIRON["NEW"] substr($0, at + length(ENVIRON["OLD"]))
      found++
    }
    { print }
    END { exit found != 1 }
  ' "$project/src/$2" > "copy/src/$2" || fail "src/$2 doesn't have this just once: $3"
  (cd copy && stet build --dev -o ../faulty) > out 2>&1 || fail "it doesn't build"
}

# expect_failure ARGUMENTS: the command exits with 1.
expect_failure() {
  code=0
  ./faulty "$@" $options > out 2>&1 || code=$?
  [ "$code" -eq 1 ] || fail "$* exited with $code"
}

# expect_broken LINE ARGUMENTS: it also prints that BROKEN line, and doesn't say that all was well.
expect_broken() {
  line=$1
  shift
  expect_failure "$@"
  grep -qxE "BROKEN    $line" out || fail "$* didn't print: $line"
  if grep -q 'no rule was broken' out; then fail "$* said that no rule was broken"; fi
}

# expect_caught LINE LEAST: at least LEAST of 50 storms fail, and the first of those says why.
expect_caught() {
  expect_failure sweep 50
  failures=$(grep -cxE 'seed [0-9]+ failed' out) || fail "sweep named no seed"
  [ "$(tail -n 1 out)" = "50 runs, $failures failed" ] || fail "sweep miscounted"
  [ "$failures" -ge "$2" ] || fail "only $failures storms caught it"
  echo "$bug: caught by $failures of 50 storms"

  seed=$(awk '{ print $2; exit }' out)
  expect_broken "$1" run --seed "$seed"
  expect_broken "$1" trace --seed "$seed"
}

# expect_story LINE STEPS: the story with those steps prints that BROKEN line.
expect_story() {
  line=$1
  shift
  printf '%s\n' "$@" > story
  expect_broken "$line" play story
  expect_broken "$line" play story --answers
}

take='[a-z]+/ch[0-9]+/take[0-9]+'
node='n[0-9]+'

plant "rule 1, every node acknowledges" nodes.stet \
  'letters.push(onward)' 'letters += [onward, :to_coordinator(:reached_tail(id, hop.epoch))]'
expect_caught "$take was acknowledged before $node had it" 45
expect_story "ann/ch1/take1 was acknowledged before n3 had it" \
  'wait 1s' 'crash n3' 'upload ann/ch1/take1'

plant "rule 2, catching up skips the missed takes" catch_up.stet \
  'if not missed.is_empty() {' 'if missed.size > page_size {'
expect_caught "$node counted as a copy without $take" 45
expect_story "n4 counted as a copy without ann/ch1/take1" 'upload ann/ch1/take1' 'wait 1s' 'add'
expect_story "n2 counted as a copy without ann/ch1/take1" 'upload ann/ch1/take1' 'wait 1s' 'wipe n2'

plant "rule 2, a crash wipes the disk" nodes.stet \
  '@boot += 1' '@boot += 1
  @shelf = Shelf()'
expect_story "n1 counted as a copy without ann/ch1/take1" \
  'upload ann/ch1/take1' 'wait 1s' 'crash n1' 'restart n1'

plant "rule 2, a new take passes for a repeat" coordination.stet \
  'if not @first_saves.has(id) {' 'if @first_saves.is_empty() {'
expect_caught "$node counted as a copy without $take" 45
expect_story "n1 counted as a copy without ann/ch1/take2" \
  'upload ann/ch1/take1' 'wait 1s' 'crash n1' 'upload ann/ch1/take2' 'wait 2s' 'restart n1'

plant "rule 3, a removed tail denies a take" coordination.stet \
  ':not_here(request, epoch) => {' ':not_here(request, _) => {
      epoch = @chain.epoch'
expect_caught "$take was saved, and then said not to exist" 35

plant "rule 4, a restarted tail answers before it checks in" nodes.stet \
  '@has_checked_in = false' ''
expect_caught "$node answered a read before it had $take" 35

plant "rule 4, a node answers while it catches up" nodes.stet \
  'is_tail and @has_checked_in and @is_caught_up()' '@has_checked_in'
expect_caught "$node answered a read before it had $take" 45

plant "rule 5, a retry is stored again" shelves.stet \
  'if @has(recording.id) { return }' ''
expect_caught "$node has one $take too many" 45
expect_story "n1 has one ann/ch1/take1 too many" \
  'upload ann/ch1/take1' 'wait 1s' 'upload ann/ch1/take1'

plant "rule 6, a read loses a byte" nodes.stet \
  'return [:answer(:found(request, audio))]' 'return [:answer(:found(request, copy audio[1..]))]'
expect_caught "$take was read with the wrong bytes" 45
expect_story "ann/ch1/take1 was read with the wrong bytes" \
  'upload ann/ch1/take1' 'wait 1s' 'read ann/ch1/take1 by bo'

plant "rule 8, a node that's catching up passes for a copy" coordination.stet \
  '@chain.copy_count() <' '@chain.members.size <'
options='--copies 3'
expect_caught "$take was first acknowledged on (1 copy|2 copies)" 30

plant "rule 9, a node retires on the word of just one other" retirement.stet \
  'successors >= @least_copies' 'successors >= 1'
options='--copies 2'
stranded="takes were lost or stranded with 1 node destroyed"
set -- 'upload ann/ch1/take1' 'wait 1s' 'retire n1' 'retire n2' 'wait 1s' 'destroy n3'
expect_story "$stranded" "$@"
expect_story "$stranded" "$@" 'add' 'destroy n4'
set -- 'upload ann/ch1/take1' 'wait 1s' 'retire n1' 'retire n2' 'wait 1s' 'wipe n3'
expect_story "$stranded" "$@"
expect_story "$stranded" "$@" 'wipe n3'

plant "recovery, no node ever retires" retirement.stet \
  'successors >= @least_copies' 'successors < 0'
options='--retire 1 --faults 0'  # A fault could destroy the node, and let its request lapse.
expect_caught "the chain didn't recover after the storm" 50

plant "recovery, no node is ever removed" coordination.stet \
  'contact.silent_ticks += 1' 'contact.silent_ticks = 0'
expect_caught "the chain didn't recover after the storm" 45
