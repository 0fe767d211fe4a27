# Diaries to Time Slots

A web page that turns loosely written accounts of a day, such as "up at seven, cooked while minding the baby, then bus to work", into 144 coded ten-minute slots, with main and secondary activities kept apart. It has no server, and the diaries stay in your browser's storage.

It's written in Stet, whose pages are experimental. It has been tried only in Chromium.

    stet run --watch    # serves it at http://127.0.0.1:8080 (needs Node 22.15 or later)
    stet test           # runs the tests
    stet prove          # proves the claims
    stet release        # writes the site to site/dist

## Using it

1. **Paste diaries,** or edit one of the six samples. Separate them by blank lines, `# Name` or `Name:`, or paste spreadsheet rows.
2. **Map phrases to codes.** Whatever needs a look is listed beside the diary, with a button such as "2 more below" if some of it is out of sight. Any phrase under "How it was read" can be recoded. A mapping applies to every diary. The starter's codes are made up, and you can load your own scheme from CSV.
3. **Watch the four strips:** as written, ends inferred, overlaps resolved and rounded to slots. Slide the gap limit, or drag the priority list, to see the effect. Click a strip to see why a slot was coded as it was.
4. **Report & export** shows the minutes that each activity gained or lost through rounding, and downloads sequences, slots, episodes or that report as CSV. An unknown slot is 999.

It reads English. A line break, a comma, a full stop or "then" ends an entry.

| To say | Write |
|-|-|
| A start | `at seven`, `7.30`, `0730`, `quarter to eight`, `around 6pm` |
| An end | `until 9`, `up at 7`, `got out of bed at 7`, `home at 6`, `finished work at 5`, `for the night` |
| Both, or a length | `9 to 5`, `between 7 and 8`, `for an hour and a half` |
| At the same time | `while …`, `meanwhile …`, `with the radio on`, `cooked and ate` |

### Wakings

- **A waking** ends a sleep. Its forms are `up`, `got up`, `get up`, `woke`, `woke up`, `wake`, `wake up`, `awake`, `alarm`, `got out of bed`, `get out of bed` and `out of bed`, with or without "I" or "was". Any of `again`, `early`, `late`, `(the) next morning` and `(the) next day` may follow, and so may `and` with another activity, which starts at that time. With any other word it isn't a waking, so "woke the kids" is childcare, and "got up as usual at 7" starts Washing & dressing.
- **A waking needs a time.** Without one, or with a range or a length of its own, as in "got up 7-7:45", it's an entry like any other, unless "and" gives those times to another activity. Where "got out of bed" isn't a waking, it's coded as "got up" is.
- **"The next morning" and "next day"** put the waking after midnight, and a bare bedtime just before it between 6 p.m. and 6 a.m.
- **A second waking** up to two hours after the last one, with no sleep written between them, ends no sleep. The time between them goes to whatever was written there, or is unknown, and "Stretch stated ends" doesn't stretch the sleep over it. Getting up follows only the last. An entry counts as sleep if its main activity has the code of "slept". After more than two hours, a waking ends another sleep. So does one that follows only a stated end of sleep, as in "slept until 6, got up at 7".
- **Getting up** fills the time from a waking to the next start only if that's 30 minutes or less, and within the gap limit. It's coded as "got up" is. A longer time is like any other gap after a stated end, so "up at 7, lunch 11-12" leaves four hours unknown. If the next entry has no start of its own, it begins at the waking, and no getting up is added.

### A start and an end in two entries

- An entry with only a start, directly followed by one with the same code and only an end, is one entry with both, whatever the gap limit. So it is with "started work at 9, worked until 5" and "bed at 10, up at 7". "All night" and "for the night" count as ends.
- A bare "finished at 5" ends the entry just before it, but only if that one says "started" or "began" and has no end. Otherwise "finished" is a phrase to code.
- "Home at 6" joins nothing, since "bus at 8, home at 6" wasn't one ride.

### "While X I did Y"

- Y is the main activity and X is secondary, at the start of a sentence and after a comma, a time or "and". "Whilst" and "we" work too. "While X, I did Y" means the same, except straight after another entry's words and time: "cooked 8-9 while minding the baby, I ate at 9" keeps the baby with the cooking.
- An "I" that follows a word such as "and" or "which" is part of X, so "cooked 8-9 while my wife and I chatted" is one entry. With no such word, "cooked 8-9 while watching a film I like" is misread as two, so write "that I like".

## The rules, and what's proved

The proofs start from entries whose times and codes have been read, and hold for any such entries.

- **Every diary covers exactly 1,440 minutes,** in 144 slots that each have one main activity or an unknown.
- **An overlapped activity is kept as secondary.** In each minute the main activity is the highest in priority, leaving aside what came after "while", and every other coded activity is secondary. One that's secondary for even a minute is in that minute's slot, as secondary or as main.
- **A gap longer than the limit is never filled in.** Its minutes have no activity, and every slot that it touches has an unknown main activity. A gap is a stretch that no entry with both a start and an end covers, and inside which the diary gives no time, either outright or by a length.
- **Stated times stand.** An entry with both ends keeps them, unless you tick "Stretch stated ends", and then its end may move later by no more than the limit. An entry with only a start, and no untimed entry after it, runs to the following start whenever the limit allows.
- **Any other slot goes to whatever holds the most of its minutes,** which may be unknown.
- **The report balances.** For each main activity, the minutes before rounding, plus those gained, less those lost, are the minutes in its slots.
- **No two activities share a code.**

These are only tested: reading the text (which includes all the rules above on wakings, the 30 minutes of getting up, joining two entries and "while"), choosing a.m. or p.m., counting out lengths, finding phrases, sharing a gap evenly, ties in rounding, the report's secondary minutes and its split between gained and lost, the exports, saving, Undo and all that's drawn. The reader can misread loose prose, so look over "How it was read".

## Choices where the brief is silent

- The day runs from 04:00 to 04:00, and can start at any hour from 00:00 to 06:00. A first entry such as "slept 11 to 7" is the night before.
- The gap limit starts at four hours, and the night gets no exception. "Bed at 11" leaves five hours unknown, while "bed at 11 for the night" and "bed at 11, up at 7" state an end.
- Entries with no time between them share their gap evenly, and the limit applies to the whole gap. So the example at the top needs one later time before its cooking and its bus are placed.
- A gap after a stated end stays unknown unless you tick "Stretch stated ends", apart from the half hour of getting up.
- What follows "while" stays secondary, whatever its priority, because the respondent said so.
- A slot that reaches even a minute into a long gap is unknown. The report counts that as a loss. The slot still keeps any secondary activity from its other minutes.
- A tie in a slot goes to what came first. A slot can have several secondary activities, so rounding never loses secondary time, except to the same activity as main.
- The first phrase in an entry decides its code, so "bus to work" is travel. An entry with no code holds its time as unknown, and gives way to any coded one that overlaps it.

## The code

In site/src, `rules/` has the proved stages, which `rules/convert.stet` joins. `reading/` turns text into entries, `coding/` is the codebook, `figures/` works out what's shown and `views/` draws it. `project.stet` is what's saved, and `state.stet` holds it.

Of Stet's parts it uses the look, data_table, sortable, undo, uploads, icons, dialog, tabs, toasts, tooltips, shortcuts and MultiSelect. It leaves out code_view's field, since that doesn't wrap lines and a diary is prose, and panes, since the page scrolls as a whole and its columns stack on a phone.
