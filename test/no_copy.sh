#!/bin/sh
# An operation that put back a copy of its heap would hide all that it did, so that mustn't compile.
# This tries it in a test, since test code may copy some values that other code can't.
set -eu

mkdir -p tmp
file=tmp/no_copy.tests
trap 'rm -f $file' EXIT

# Writes an operation that begins with $1, and expects the compiler to refuse it with the words $2.
expect_refused() {
  cat > $file <<END
import oomdrill { TestHeap }

test "an operation undoes its double free" {
  report = oomdrill.drill(TestHeap.new(64), (edit heap) => {
    $1
    _ = heap.allocate(8, "first")
    second = heap.allocate(8, "second")
    heap.free(second)
    heap.free(second)
    heap = before
  }, (edit _, _) => true)

  expect report.is_clean()
}
END

  output=$(stet test $file 2>&1) && { echo "This was accepted: $1"; exit 1; }
  case $output in
    *"$2"*) ;;
    *) echo "This was refused for some other reason: $1"; echo "$output"; exit 1 ;;
  esac
}

expect_refused 'before = copy heap' "can't be copied"
expect_refused 'var before = heap' "can't be copied"
expect_refused 'before = heap' 'borrow-conflict'
