#!/bin/sh
# Builds README.md's example as a program that adds the package, and checks that every run plays the
# show that README.md describes. The example is changed only to print what it hears.
set -eu

package=$PWD
work=$(mktemp -d)
trap 'rm -rf "$work"' EXIT
cd "$work"
stet new app tool empty > /dev/null
cd app

# This fails until the package is trusted.
stet add "$package" radio/playout > /dev/null 2>&1 || true
sed '/^package radio\/playout/s/$/ trusted/' package.stet > ../package.stet
mv ../package.stet .

sed -n '/^```stet$/,/^```$/p' "$package/README.md" |
  sed -e '/^```/d' -e 's/player\.next(edit samples)/printed(&)/' > src/main.stet
cat >> src/main.stet <<'END'

fn printed(output: playout.Output) -> playout.Output {
  Console.print(if output is :audio(block) { "of track {block.track}" } else { "{output}" })
  output
}
END
stet build src/main.stet -o ../example
cd ..

cat > expected <<'END'
50 of track 1
30 of track 3
30 of track 9
50 of track 2
1 off_air
1 160 blocks played, and 0 were silent
END

# Each run writes how many blocks of each track it heard in a row.
hear() { ./example | uniq -c | sed 's/^ *//' > "heard.$1"; }

for round in $(seq 20); do
  for run in $(seq 8); do hear "$round.$run" & done
  wait
done

wrong=0
for heard in heard.*; do
  if cmp -s expected "$heard"; then continue; fi
  if [ $wrong = 0 ]; then diff expected "$heard" || true; fi
  wrong=$((wrong + 1))
done

echo "$wrong of $(ls heard.* | wc -l) runs played a different show"
[ $wrong = 0 ]
