#!/bin/sh
# Tests the output and exit codes of the built program, $PROGRAM. It runs in an empty folder.
set -eu

# Runs a command, saves what it prints in the files out and err, and checks its exit code.
expect_exit() {
  expected_code=$1
  shift
  code=0
  "$@" > out 2> err || code=$?
  if [ "$code" != "$expected_code" ]; then
    echo "$*: expected exit code $expected_code, but got $code: $(cat err)"
    exit 1
  fi
}

expect_text() {
  grep -qF -- "$2" "$1" || { echo "expected '$2' in $1, but got: $(cat "$1")"; exit 1; }
}

expect_no_report() {
  [ ! -s out ] || { echo "expected no report, but got: $(cat out)"; exit 1; }
}

cp -R "$(dirname "$0")/../example" mine
expect_exit 0 "$PROGRAM" summary mine --by all --csv
expect_text out 'all trucks,2880,2030,330,520,15,490,180,90,1,82.99,73.61,95.75,33.83'

expect_exit 0 "$PROGRAM" statement mine --csv
expect_text out 'all trucks,1920,360,120,60,30,330,82.81,89.00,-119,missed'

# A report that couldn't all be written mustn't look finished.
if [ -w /dev/full ]; then
  expect_exit 3 sh -c '"$PROGRAM" summary mine > /dev/full'
  expect_text err 'the report is incomplete'
fi

# The contract may be a link. If that breaks, it isn't taken for no contract.
cp -R mine linked
rm linked/contract.csv
sed 's/^T01,2026-01-01 00:00/T01,2026-04-01 02:10/' mine/contract.csv > linked/terms.csv
ln -s terms.csv linked/contract.csv
expect_exit 0 "$PROGRAM" summary linked --by all --truck T01 --csv
expect_text out 'T01,350,350,0,0,0,0,0,0,0,100.00,'
mv linked/terms.csv linked/terms-old.csv
for report in summary categories explain statement; do
  expect_exit 2 "$PROGRAM" $report linked
  expect_no_report
  expect_text err "contract.csv can't be read"
done

# Whatever has a file's name and can't be read stops the report, which says which file it is.
for name in categories trucks shifts dispatch workshop blasts contract; do
  for way in folder not_utf8 gone gone/below ../gone second_link trucks.csv/below $name.csv; do
    rm -rf spoiled
    cp -R mine spoiled
    file=spoiled/$name.csv
    rm "$file"
    ln -s gone spoiled/second_link
    case $way in
      folder) mkdir "$file" ;;
      not_utf8) printf '\377' > "$file" ;;
      *) ln -s "$way" "$file" ;;
    esac

    for report in summary categories explain statement; do
      expect_exit 2 "$PROGRAM" $report spoiled
      expect_no_report
      expect_text err "haul-hours: $file"
    done
  done
done

echo 'T07,2026-03-31 08:00,open,engine,OT-1' >> mine/workshop.csv
expect_exit 1 "$PROGRAM" summary mine
expect_text err "workshop.csv:7: the truck T07 isn't in trucks.csv"

rm mine/contract.csv
expect_exit 2 "$PROGRAM" statement mine
expect_text err "there's no contract.csv"

expect_exit 2 "$PROGRAM" summary missing
expect_text err 'no such file or folder'

expect_exit 0 "$PROGRAM" --help
expect_text out usage
