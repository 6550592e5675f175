# Streaks for the Broadcast

An esports results log that searches its own history for what's worth saying before the next match:
streaks, droughts, records at stake, milestones and first meetings. It runs in the browser with no
server. It's written in Stet, whose pages are experimental, and has been tried only in Chromium.

    stet run --watch    # serves it at http://127.0.0.1:8080
    stet test           # checks the code and runs its tests
    stet prove          # proves the claims
    stet release        # writes the site to site/dist; serve index.html for any unknown path

## Using it

A first visit opens on a made-up league. Press **Start my own log** before you enter real results,
or the made-up teams will count toward the league's records.

- **Match desk.** Pick two teams, and check the format, players and arenas. The facts come most
  unusual first. Open one to see its games and how it was scored. **Mark used** sinks it.
- **Cue sheet.** The facts that you chose, in large type with their games, to read, copy or print.
  **EN / KO** switches the sentences between English and Korean.
- **Results.** Log a series, all at once or a game at a time, and correct or delete one. The log is
  kept only in this browser, so export it as CSV to back it up. Import takes the same columns.
- **On air.** What has been said, and when.

## The rules that it keeps

A fact is about a team or a player, counts either games or series, and has up to two conditions: the
opponent, an arena, a rival player, a teammate, opening or deciding games, the format, or how game 1
went.

| Rule | Proved | Only tested |
|-|-|-|
| Every stated streak is unbroken under exactly the conditions that its sentence names | A streak is the whole of the latest run under its conditions, and no later series in the log has a result that breaks it. Its sentence has a phrase for each of those conditions, and for no other | What each condition means, the words and numbers in the sentence, and the order of games within a series |
| No count about deciding games, or about what happened after game 1, is lengthened or broken by a best-of-one | Each such fact that's offered, with its record and the result before it, is just as true of the log without its best-of-ones | That such facts are offered, and that a best-of-one counts everywhere else |
| Games and whole series are never mixed in one count | The results that a fact counts are all single games, or all finished series | That the sentence names the right one, and the scoreboard's totals |
| However names are spaced or capitalized as they're typed or imported, the counts are the same | Nothing | All of it, partly on generated seasons |
| When two facts rest on the same games, only the simpler one is offered | Apart from firsts, no two facts that are offered have the same list of games. One that's left out gives way to one with no more conditions | Drawing up that list, and that the search misses no streak |
| Facts that were used on air sink | Ranking drops nothing, and puts used facts below all unused ones. Otherwise the higher score comes first | Recognizing a fact as one that was used, and the scores themselves |
| Records, milestones and firsts are true | A record was an unbroken run under the same conditions. A milestone counts just the matching results. A first has no matching game | That the record which is quoted is the longest, and which of these are offered, apart from the next row |
| No milestone of games played is missed | For each team and player on the desk, overall and against the opponent, a round number that the format's games could reach is offered, or else a fact at least as simple on the same games | Who is on the desk, what makes a fact simpler beyond its number of conditions, and that nothing further off is offered |

The claims are in site/src/rules and site/src/wording. The page, its storage and the CSV files are
only tested. Among the tests is a fact-checker that's given just the English sentences and the raw
results of generated leagues, and works out each count again. The Korean is tested by examples, and
hasn't been read by a native speaker.

## Where the brief was silent

- "Never" and "record" mean in this log. An arena is a map. Players count games, and not series.
- An unfinished series' games count at once, and the series counts when it's won. A best-of-one
  counts as a game, an opening game and a series. It never meets "deciding", "after winning game 1"
  or "after losing game 1".
- A streak needs three series, or three games and one more for each condition. A record needs a run
  of five. A milestone is 25 or a multiple of 50 that this match could bring.
- A milestone of games played, overall or against this opponent, may be as far off as the most games
  that the format allows, and one of game wins as far as the wins that take the match. A milestone
  of series, or on one arena, has to be one away.
- Simpler means fewer conditions. After that it's a team before a player, games before series, a
  streak before a milestone, and the winner's side before the loser's. A fact rests on the games
  that it counts, and not on those of a record that it's chasing.
- First meetings rest on no games, so several may be offered. One is left out if a simpler one
  covers it, as "never met" covers "never met on this arena".
- A fact scores ten points for each doubling of the odds against it, going by the team's or player's
  usual win rate. Conditions cost points, and a record adds some. It's a guide, and not statistics.
- A streak that has grown since it aired comes back, 25 points lower for each time that it aired.
- Names that are the same apart from case, once all their spaces are taken out, are one name, so two
  players can't share a handle. Punctuation tells names apart. The spelling that's shown is the one
  that the log already has, or else the first one met, with its spaces.
- A log that was saved with two spellings of a name opens with every series, and **shows a warning
  that names both** on every screen. The two are counted apart until you edit and save each series
  that has the rarer one. Whatever is saved or imported takes the commoner spelling.
- Every game needs both lineups, or a player's streak could skip a loss. A series can't be dated in
  the future, and a team can't begin two at the same moment.
- A file is imported whole or not at all, and never overwrites a series.

With 10,000 games among ten five-a-side teams, picking a team took about half a second.

## The code

In site/src, rules/ has the log and the search, and wording/ turns facts into sentences. Neither
knows about the page. state/ keeps things in the browser, and views/ draws them.

It uses Stet's look, data tables, sortable list, combobox, dialogs, toasts, tooltips, icons and file
button. It leaves the tabs widget, since each screen has its own address and the kinds of fact are a
filter on one list. It leaves extra/undo, which keeps copies of one whole value, since the log is
many records that tabs share.
