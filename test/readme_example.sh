#!/bin/sh
# Builds README.md's example as a program that adds the package, and checks that every run plays the
# show that README.md describes. The example is changed only to print what it hears, and so that
# either of its threads can be made to start late.
set -eu

package=$PWD
work=$(mktemp -d)
trap 'rm -rf "$work"' EXIT
cd "$work"
stet new app tool empty > /dev/null
cd app

# This fails until the package is trusted.
stet add "$package" radio/playout > /dev/null 2>&1 || true
sed '/^package radio\/playout/s/$/ trusted/' package.stet > ../package.stet
mv ../package.stet .

sed -n '/^```stet$/,/^```$/p' "$package/README.md" |
  sed -e '/^```/d' \
    -e 's/player\.next(edit samples)/printed(&)/' \
    -e 's/playout\.run(\(.*\), play, present)/playout.run(\1, late_play, late_present)/' \
    > src/main.stet
grep -q late_present src/main.stet
cat >> src/main.stet <<'END'

fn printed(output: playout.Output) -> playout.Output {
  Console.print(if output is :audio(block) { "of track {block.track}" } else { "{output}" })
  output
}

fn late_play(edit player: Player) {
  lag("PLAYER_LAG")
  play(edit player)
}

fn late_present(presenter: Presenter) {
  lag("PRESENTER_LAG")
  present(presenter)
}

fn lag(name: Literal) {
  if Env.get(name)?.to_int() is some(ms) { _ = Timer.sleep(Duration.from_ms(ms)) }
}
END
stet build src/main.stet -o ../example
cd ..

cat > expected <<'END'
50 of track 1
30 of track 3
30 of track 9
50 of track 2
1 off_air
1 160 blocks played, and 0 were silent
END

# Each run writes how many blocks of each track it heard in a row.
hear() { ./example | uniq -c | sed 's/^ *//' > "heard.$1"; }

# Either thread may get going first.
for ms in 1 15 50 150; do
  PLAYER_LAG=$ms hear "player.$ms" &
  PRESENTER_LAG=$ms hear "presenter.$ms" &
done
wait

for round in $(seq 20); do
  for run in $(seq 8); do hear "$round.$run" & done
  wait
done

wrong=0
for heard in heard.*; do
  if cmp -s expected "$heard"; then continue; fi
  echo "$heard is wrong"
  if [ $wrong = 0 ]; then diff expected "$heard" || true; fi
  wrong=$((wrong + 1))
done

echo "$wrong of $(ls heard.* | wc -l) runs played a different show"
[ $wrong = 0 ]
