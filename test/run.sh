#!/bin/sh
# Runs the built program, $PROGRAM, on exporters that end well.
set -eu
export helpers="$(dirname "$0")/helpers"
. "$helpers"

begin "sets are published while the export continues" a b
start_script 'put a; await a; put b'
expect_end 0 "a b" "" ""
expect_same files "a-small.jpg a.jpg a.txt" "$(LC_ALL=C ls -A out/delivered/a | xargs)"
expect_same summary "2 delivered, 0 doubtful, 0 missing" "$(cat printed)"

begin "a set that's refused or incomplete is doubtful" a b c d
start_script 'put a; put b bad; echo good > work/c.jpg'
expect_end 1 a "b c" d
diff - printed <<'END'
doubtful b: the check failed with exit code 1
doubtful c: this run left no c-small.jpg
1 delivered, 2 doubtful, 1 missing
END

begin "a rewritten set is withdrawn as soon as it's opened" a
start_script 'put a first; await a
  exec 3>> work/a.jpg; wait_for test ! -e out/delivered/a
  echo second >&3; exec 3>&-'
expect_end 0 a "" ""
expect_same picture "first second" "$(xargs < out/delivered/a/a.jpg)"

begin "a check that edits a file in place and puts its time back fails the set" a b
cat > check <<'END'
#!/bin/sh
echo notes > "$1.log"
case $1 in */b.jpg) printf G 1<> "$1"; touch -r work/b.jpg "$1"; esac
END
start_script 'put a; put b'
expect_end 1 a b ""
expect_same files "a-small.jpg a.jpg a.txt" "$(LC_ALL=C ls -A out/delivered/a | xargs)"

begin "mistakes are found before the exporter starts" a
for mistake in '--check ./nothing' '--out work/out' '--file plain.jpg' '--jobs 0' '--photos none'; do
  start $mistake touch started
  expect_exit 2
done
test ! -e started
start ./nothing
expect_exit 2
