#!/bin/sh
# However a register was saved, it gives the lots that a person sees in it, or else it's refused.
# The argument is the path of the records program, which is driven in the current folder.
set -eu

. "$(dirname "$0")/helpers.sh"
mark=$(printf '\357\273\277')

grep -v '^#' "$register" > plain
"$records" start empty 7
cp empty expected
"$records" lots expected plain > report

# The register on the standard input has to give the very plan that the plain one does.
is_read_as_plain() {
  cat > register
  cp empty plan
  "$records" lots plan register > report
  cmp expected plan
}

# Spreadsheets and editors on Windows begin a UTF-8 file with a byte order mark.
sed "1s/^/$mark/" plain | is_read_as_plain

# Writes the plain register with other line ends, blanks, comments and marks. Files that were joined
# have a mark in the middle.
saved_as() {
  awk -v end="$1" -v blank="$2" -v comments="$3" -v marks="$4" -v mark="$mark" '
    BEGIN { OFS = blank; ORS = "" }
    NR > 1 { print end }
    marks == "first" && NR == 1 || marks == "joined" && NR % 6 == 1 { print mark }
    comments == "above" { print "#lot weld procedure welder" end end }
    { $1 = $1; print }
    comments == "beside" { print blank "#" blank "checked by Di" }
  ' plain
}

for end in '\n' '\r\n' '\r'; do
  for blank in ' ' '\t'; do
    for comments in none above beside; do
      for marks in none first joined; do
        saved_as "$end" "$blank" $comments $marks | is_read_as_plain
      done
    done
  done
done

# The register on the standard input has to be refused at this line, and add no lot.
is_refused_at() {
  cat > register
  cp empty plan
  refuses "register:$1: " lots plan register
}

# What can't be seen mustn't hide a weld, or make a second lot or welder of the same name. A crash
# can leave zeros in a file. Beyond ASCII, these are U+0080 to U+009F, U+2028 and U+2029.
in_ascii=$(printf '\\%03o ' $(seq 0 8) 11 12 $(seq 14 31) 127)
beyond_ascii="$(printf '\\302\\%03o ' $(seq 128 159)) \342\200\250 \342\200\251"
for unseen in $in_ascii $beyond_ascii; do
  printf "# a comment${unseen}L W1 P Ann\n" | is_refused_at 1
  printf "L W1 P Ann\r\n${unseen}L W2 P Ann\n" | is_refused_at 2
  printf "L W1 P Ann\rL W2 P Ann\nL W3 P Ann${unseen} Bo\n" | is_refused_at 3
done
printf "L W1 P Ann${mark}L W2 P Ann\n" | is_refused_at 1
printf 'L W1 P Ann\nL W2 P # Ann\n' | is_refused_at 2

# The characters beside those, and others that end in the same bytes, are taken.
for seen in '\302\240' '\303\200' '\303\237' '\342\200\247' '\342\200\252' '\342\202\250' '\343\200\251'; do
  cp empty plan
  printf "L W1 P Ann${seen}" > register
  "$records" lots plan register > report
done

# Wherever a line end is lost, the line that it joins is refused.
for line in $(seq 15); do
  for gap in '' ' '; do
    awk -v line=$line -v gap="$gap" '{ printf "%s%s", $0, NR == line ? gap : "\n" }' plain | is_refused_at $line
  done
done

# The procedure may be on any line of any lot. The first line that has such a welder is named.
for line in 1 2 3 4 5; do
  for welders in 'Q' 'Q Ann' 'Ann Bo Q'; do
    printf '%s\n' 'A W1 P Ann' 'B W2 P Ann' "C W3 P $welders" 'A W4 P P Q' 'D W5 P Ann' \
      | sed "${line}s/ P / Q /" | is_refused_at 3
    grep -qF "welder Q has the name of a procedure" error
  done
done

# A line that can't be read is refused before such a welder, and before the plan is looked for.
printf 'D1 W1 WPS-1 WPS-1\nD1 W2 WPS-1\n' | is_refused_at 2
grep -qF "expected a lot, a weld, a procedure and a welder" error
refuses "register:2: expected a lot, a weld, a procedure and a welder" lots missing register

# A welder may have the name of a lot or a weld, or of another register's procedure.
cp expected plan
echo "L W20 P L W20 p P1 WPS-1" > register
"$records" lots plan register > report

# Lines run together if they end in U+0085 or U+2028, or if files are joined with no line end.
for end in '\302\205' '\342\200\250'; do
  printf "D1 W1 WPS-1 Ann${end}D1 W2 WPS-1 Bo${end}" | is_refused_at 1
done
printf 'D1 W1 WPS-1 AnnD1 W2 WPS-1 Bo\n' | is_refused_at 1

# With its procedure left out, a line's first welder is taken for one.
printf 'D1 W1 WPS-1 Ann\nD1 W2 Ann Bo\n' | is_refused_at 1

cp empty plan
printf 'D1 W1 WPS-1 Åsa\nD1 W2 WPS-1 Łukasz\n' > register
test "$("$records" lots plan register | grep chosen)" = "chosen W1: lot D1, welder Åsa, quota
chosen W2: lot D1, welder Łukasz, quota"

# A # is only special at the start of a line or by itself.
cp empty plan
echo "L#1 #2 #3 #4" > register
"$records" lots plan register | grep -qx "chosen #2: lot L#1, welder #4, quota"
: > register
"$records" lots plan register | grep -qx "examine #2, attempt 0"
