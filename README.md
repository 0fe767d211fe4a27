# Diaries to Time Slots

A web page that turns loosely written accounts of a day, such as "up at seven, cooked while minding the baby, then bus to work", into 144 coded ten-minute slots, with main and secondary activities kept apart. It has no server, and the diaries stay in your browser's storage.

It's written in Stet, whose pages are experimental. It has been tried only in Chromium.

    stet run --watch    # serves it at http://127.0.0.1:8080 (needs Node 22.15 or later)
    stet test           # runs the tests
    stet prove          # proves the claims
    stet release        # writes the site to site/dist

## Using it

1. **Paste diaries,** or edit one of the six samples. Separate them by blank lines, `# Name` or `Name:`, or paste spreadsheet rows.
2. **Map phrases to codes.** Whatever needs a look is listed beside the diary, with a button such as "2 more below" if some of it is out of sight. Any phrase under "How it was read" can be recoded. A mapping applies to every diary. The starter's codes are made up, and you can load your own scheme from CSV.
3. **Watch the four strips:** as written, ends inferred, overlaps resolved and rounded to slots. Slide the gap limit, drag the priority list, give activities [their own timings](#usual-lengths-and-own-limits) or [close small holes](#small-holes), to see the effect. Click a strip to see why a slot was coded as it was.
4. **Report & export** shows the minutes that each activity gained or lost through rounding, and downloads sequences, slots, episodes or that report as CSV. An unknown slot is 999. The last column of Slots says whether each was [stated or inferred](#what-was-assumed).

It reads English. A line break, a comma, a full stop or "then" ends an entry.

| To say | Write |
|-|-|
| A start | `at seven`, `7.30`, `0730`, `quarter to eight`, `around 6pm` |
| An end | `until 9`, `before 9am`, `up at 7`, `got out of bed at 7`, `home at 6`, `finished work at 5`, `for the night` |
| Both, or a length | `9 to 5`, `between 7 and 8`, `9-12 and 1-5`, `for an hour and a half`, `for 1 1/2 hours` |
| At the same time | `while …`, `meanwhile …`, `with the radio on`, `cooked and ate`, `and … at the same time` |

A time with no am or pm is put in the half of the day that keeps the story in order. But a diary is on the 24-hour clock if all its times are written like `09:00` or `1030`, and one is 13:00 or later. Some words settle it too:

- **"Lunch",** in an entry with the code of "ate", puts a bare hour from 11:00 to 3:59 in the daytime. That's its start, or else its end if no start says am or pm.
- **"Dinner" and "supper"** put a bare start after noon, but only with the code of "ate" or "cooked". So "shopped for dinner 10-11" goes by the story's order. "Afternoon", "evening" and "tonight" do so with any code, except that "tonight" leaves a bedtime from 12 to 6 unsettled.
- **A bedtime** has [rules of its own](#bedtimes-and-wakings).

Some wordings could be read in two ways:

- **"At 10 to 8"** is 7:50, and likewise for 5, 20 or 25, and after "by" or "until". "Worked 10 to 8" is a range, and so is "at 10 to 11:30".
- **A number with a bare "m"** is a length only after "for" or after hours, as in "for 40m" and "1h 30m". So "swam 400m" and "took 40m" have none, but "swam for 400m" is 400 minutes.
- **"For the night"** ends only a sleep, so "put the kids to bed at 7pm for the night" has no end. "All night", "overnight" and "through the night" end anything.
- **A title that looks like a time** is read as one, so "watched 1917" starts at 19:17, and isn't listed. Reword it.

### Finding phrases

- **A word's endings don't matter,** so "bake" finds "bakes", "baked" and "baking". But a word with one vowel and one letter after it is kept apart from the same word with an "e". So "care", "cared" and "caring" aren't "car" or "cars", and "plane" isn't "plan" or "planned".
- **That goes by spelling alone.** Other pairs are still one word, such as "past" and "paste", or "suit" and "suite". So are those whose letter after the vowel is s, w, x or y, such as "pos" and "pose", so that "buses" finds "bus". A misspelled "shoping" isn't "shop".
- **What wasn't done gives no code.** After "no", "not", "never", "skipped" or a word ending in "n't", no phrase gives one, up to the next "and", "but" or "while", or the entry's end. An entry that's left with no code is listed as usual, and can be mapped by a phrase that includes that word, such as "didn't go to work".
- **That goes by those words alone.** It also drops what was done, in "didn't finish work until 7", "couldn't sleep so read" and "the no 7 bus", and lists that only if the entry or aside has no other code. It misses "didnt", "cannot", "without" and "missed", a word that comes afterward, as in "work didn't happen", and whatever follows "and" or a second time, as in "no tea and toast".
- **A phrase has one activity.** If a codebook's file gives it to two, even as "shop" and "shopping", the later row keeps it. The page then names each phrase that it dropped, until you dismiss that.

### Openings

An opening that has no time and begins "after", "before" or "when I finished" is no entry and gives no code, with or without its comma. So "after work, I went to the gym" is just the gym. "After 8," still gives a start.

"Just", "straight", "right", "soon" or "shortly" may come before an opening's "after" or "before", and changes nothing. Other words don't, so "immediately after work I swam" is coded as work.

An opening runs to the next "I" or "we". With neither, it runs to its comma, unless its first word seems to run on into an entry, as in "after lunch walked the dog," and "after dinner TV,". That's a guess, which misreads "after Sunday lunch, walked" and "after lunch walked the dog, I had tea", so write the "I" straight after the opening.

### Pasting

- `# Name` always begins a diary, and a blank line ends one that has no heading. Each file that's opened keeps its own diaries.
- `Name:` begins a diary too, but not in the middle of a day that began some other way, where it may be "Note: felt ill". Nor does it with only a time after it, as in "Choir: 7-8pm".
- A name before a colon has at most four words, and no time or phrase of the codebook. So for `Mrs Cook:` and `1001:`, tick the first box. Ids such as R1001, and dates, aren't times.
- **With "Every label before a colon is a name",** any line that opens with one to four words or numbers, then a colon and a space or the line's end, begins a diary with that name. That includes "Note:" and "Lunch:", but not a time such as "07:00:", or a label in a spreadsheet's later columns.
- A spreadsheet's first column names the respondent. A row that leaves it empty goes with the row above. Two times in neighboring columns are a start and an end, unless they're bare numbers. A first column such as 0700 is taken for an id, and not a time.
- **With "Skip the header row",** the first line that isn't blank is left out, of what was pasted and of each file.
- Both boxes are off each time the dialog opens. The preview, the count and opened files follow them, whenever they're ticked. But editing the text makes it one text with one header, so tick them before you edit several files.

### Usual lengths and own limits

An activity's dialog has two optional whole numbers of minutes, "Usual length" (1–720) and "Own gap limit" (0–720), which the priority list shows. The codebook's file has them as usual_minutes and gap_limit, where missing or empty means none. A bad value is refused with a reason. The starter has none. "Use typical timings" fills these where they're empty, as one Undo step: usual lengths of 30 for the codes of "ate" and "shower" and 60 for "cooked", and limits of 600 for "slept" and "worked".

- **An entry goes by its main activity.** Its limit is that activity's own, higher or lower, or else the slider's. A [nap](#a-start-and-an-end-in-two-entries) uses the slider's, though it still has any usual length of Sleep. An aside without times lasts as long as its entry. One that's an entry of its own, with no main activity, has neither setting.
- **A window** is the time that one entry lacking a start or an end would fill, or that several would share. Its limit is the lowest among its entries that have neither a stated nor a usual length, or among all if none is such. Over that, it gives no time, even for usual lengths.
- **A gap's limit** is that of the window that it's in, or the highest where windows overlap. Other gaps use the slider's. Joining a start and an end uses the joined entry's limit. If that parts them, their window still has its own, so with typical timings "at 7:30 had breakfast and worked until 1" is breakfast and then work. Stretching needs the gap within both the entry's limit and the slider's.
- **No entry gets more of a window than its usual length.** What that frees is shared evenly among the others in the same way. If time is left over, an entry with its own end keeps that end, and the others follow one another from the window's start. The remainder goes to none of them. Entries with both ends or a stated length are never shortened, and an end that a usual length gave is never stretched.
- **An interruption** is the exception. It has only a start and a usual length, begins inside an entry with both ends, and has a window that outlasts that entry or is over the limit. It takes its usual length, cut at the next time that the diary gives. What follows is placed as if that end were stated. So "worked 9-5, tea at 4, home at 5:40" has Travel from 17:00 if Eating has a usual length. Without one, the tea and the journey share their window, and Travel begins at 16:50.
- **What it interrupts** may be any entry that has both ends once lengths are counted out, even an aside. "Inside" includes that entry's start, and not its end. An entry that's placed by a length alone doesn't count, if ending the interruption would move it away.
- **A usual length doesn't cut an entry that's carried on through its aside,** since the respondent said that the two went on together. The carried part is an entry of its own. So with typical timings, "dinner at 6pm while watching TV 7pm-9pm" has Eating until 18:30, and again from 19:00 to 21:00. With "from 6:30pm" in place of the range, each part gets up to 30 minutes.

Elsewhere in this file, "the limit" is the one that applies by these rules.

### Small holes

"Close small holes", beside the fourth strip, is off at first and in projects saved before it. It applies to every diary, and is saved and undone like the other settings. A small hole is a run of one, two or three unknown slots with a coded slot on each side. Holes are closed last, after rounding, so what this file says of an entry's time doesn't count them.

- **Its slots take the main activity of the slot just before it,** even if a usual length ended that activity, and whatever that activity's own limit. That slot's secondary activities aren't copied. A closed slot has those of its own minutes, as any slot with that main activity would.
- **These stay wholly unknown:** a longer run, one at either end of the day, a hole straight after sleep (the code of "slept"), a hole in which an entry with no code yet has any time, and one that reaches into a gap over its limit.
- **A gap over its limit is never filled in,** so the whole hole stays unknown, even if only one of its slots reaches into the gap. With the slider at 10 minutes, "breakfast 7-7:30, bus 7:50-8:30" keeps its hole. This can only happen where the slider or an own limit is under 30 minutes.
- **An entry has no code yet** if its main phrase has none. One with no main phrase has none unless an aside is coded. So a time with no words keeps its hole open, and an uncoded aside of a coded entry doesn't.
- **The fourth strip, the counts, the charts and the exports show the closed slots.** Their source is "inferred", and their explanation says that a small hole was closed. The report counts their minutes as gained and lost, like any other rounding. The first three strips, "How it was read" and the list to check don't change.

### What was assumed

The second strip, "How it was read" and a slot's explanation say when a usual length or an own limit decided. In the strip, such a band has a dotted edge, and its tip says why. A usual length is named only where it ended an interruption or shortened a share, and an own limit where it ruled a window out or the slider's would have done otherwise. A long gap's message names the limit that applied, and offers to raise the slider only if that's enough for the window.

A slot's source is "stated" if at least half of its main activity's minutes there were stated for it, otherwise "inferred", and empty if it's unknown. A slot in a closed hole is always "inferred". A minute is stated if an entry with that main activity gave both ends, or one end and a length. Stretched time and interruptions are inferred, as is all that the [list to check](#whats-listed-to-check) counts so.

### Bedtimes and wakings

A bedtime is the start of any sleep but a nap, even after "and", as in "brushed my teeth and went to bed at 1". A sleep that's told as an aside has none. A bare bedtime has no am or pm, and isn't settled by [a word](#using-it), by its range's other end, as in "slept 10-11am", or by the 24-hour clock, which a leading zero counts as. The afternoon has begun once any time from noon on in that day has been written, outright or by a length.

- **A bare bedtime from 6:00 to 11:59 that says "for the night" is in the evening,** whatever came before it, unless it's the diary's first entry. That outranks the rules below, so "TV 7-11, bed at 6 for the night" is at 18:00. "All night" and "overnight" don't settle a bedtime.
- **Once the afternoon has begun, a bare bedtime is never put before that noon.** So "work 8-4, bed at 10:30" is at 22:30.
- **From then too, a bedtime from midnight to 06:00 is in the coming night,** even with "am". If it's at or past the day's end, neither it nor its waking gets time, and it's listed to check. A bare hour stays in the afternoon or evening if that's at most 30 minutes before the latest time written, as in "lunch 12-1, slept 2-4" and "dinner 5-6, bed at 6". After a bedtime in the coming night, any other before noon is in the same night, as in "bed at 5, asleep by 6:30".
- **Until then,** a bedtime goes by the story's order, inside the diary day. So with days starting at 00:00, "breakfast 7-8, bed at midnight for the night" is sleep from the day's start, and isn't listed.
- **A waking** ends a sleep. Its forms are `up`, `got up`, `get up`, `woke`, `woke up`, `wake`, `wake up`, `awake`, `alarm`, `got out of bed`, `get out of bed` and `out of bed`, with or without "I" or "was". Any of `again`, `early`, `late`, `(the) next morning` and `(the) next day` may follow, and so may `and` with another activity, which starts at that time. With any other word it isn't a waking, so "woke the kids" is childcare, and "got up as usual at 7" starts Washing & dressing.
- **A waking needs a time.** Without one, or with a range or a length of its own, as in "got up 7-7:45", it's an entry like any other, unless "and" gives those times to another activity. Where "got out of bed" isn't a waking, it's coded as "got up" is.
- **"The next morning" and "next day"** put the waking after midnight, and a bare bedtime just before it between 6 p.m. and 6 a.m.
- **A second waking** up to two hours after the last one, with no sleep written between them, ends no sleep. The time between them goes to whatever was written there, or is unknown. Getting up follows only the last. An entry counts as sleep if its main activity has the code of "slept". After more than two hours, a waking ends another sleep. So does one that follows only a stated end of sleep, as in "slept until 6, got up at 7".
- **Getting up** fills the time from a waking to the next start only if that's 30 minutes or less, and within the gap limit. It's coded as "got up" is. A longer time stays a gap, so "up at 7, lunch 11-12" leaves four hours unknown. If the next entry has no start of its own, it begins at the waking, and no getting up is added.
- **Sleep is never stretched past a waking.** With "Stretch stated ends", "up at 7, breakfast 8-9" leaves an hour unknown. "Slept until 7" is no waking, so that's stretched to 8.

### Ends that look like starts

- **"Got home from work at 6"** reads as "got home at 6", and likewise from anywhere else, and after "home", "back home", "arrived home", "got back" or "got in". "Back from" and "came back from" read as "got back from". "Drove back from work at 6" starts a journey, and "back from work" with no time is coded as work.
- **"But finished work at 12", "stopped work at 12" and "work finished at 12"** read as "finished work at 12", and likewise for other activities. "Stopped at the shop at 12" and "swam after work finished at 5" are starts.
- **"Before 9am"** is an end, like "until 9am", so "bed before 11" is a sleep that ends at 11. With a waking, getting home or finishing, as in "up before 7", it reads as "at".
- **"Worked until lunch at 12"** ends the work and starts the lunch, and likewise for other activities. The time has to follow "at", "by", "around" or "about", or begin a range, with no comma or "and" before it.

### A start and an end in two entries

- An entry with only a start, directly followed by one with the same code and only an end, is one entry with both. So it is with "started work at 9, worked until 5" and "bed at 10, up at 7". "All night" and "for the night" count as ends, and put a bare hour that ends the entry after midnight.
- **Over the gap limit, a start and an end told of different things leave a long gap,** and both are listed to check. Things are different unless the same phrase of the codebook codes both. That covers "breakfast at 7:30, lunch until 1", and an end or a length after "while" or "and", as in "at 7:30 had breakfast and worked until 1". Any "and" between the two times counts, even in "from 9 worked with Tom and Ann until 5".
- **They still go together** for sleep that isn't a nap, or where the one with the start says "started", "began", "arrived" or "got to". So does an end that's a waking, or is like "finished work at 5". A sleep is a nap if either half has a form of "nap" or "doze", other than "dozed off". What's joined from different things is listed to check when it's over the limit, unless it's sleep.
- A bare "finished at 5" ends the entry just before it, but only if that one says "started" or "began" and has no end. Otherwise "finished" is a phrase to code.
- A start and a length already make an end, which a waking or "finished work at 5" can bring forward but not put off. So "nap at 1pm for 20 minutes, up at 7pm" leaves a gap from 1:20. The waking then ends another sleep, which isn't a nap, and so fills that gap if Sleep's own limit allows. A length with no start is counted back from such an end, as in "slept for 8 hours, up at 7".
- An end that's told again up to two hours earlier, as in "worked 9-5, finished work at 4:50", leaves the first as it is and is listed to check. So is "finished work at 7" straight after something else that ended at 7.
- "Home at 6" joins nothing, since "bus at 8, home at 6" wasn't one ride.

### "At the same time"

- What "and" adds with "at the same time" or "in the background", before or after it, is an aside of that entry. So "cooked 8-9 and minded the baby at the same time" is read as if it said "while". Those words also mean "meanwhile" at the start of a sentence or after a comma.
- What follows "and" is still an entry if it has an aside of its own. That's so after "with", as in "and ate with the radio on in the background", or after a second "and" if it also has a time.

### "While X I did Y"

- Y is the main activity and X is secondary, at the start of a sentence and after a comma, a time or "and". "Whilst", "during" and "we" work too, but what follows "during that time" or "during which" is an aside of the entry before. That doesn't extend to "during this time". "While X, I did Y" means the same, except straight after another entry's words and time: "cooked 8-9 while minding the baby, I ate at 9" keeps the baby with the cooking.
- **If it has no time, and X has the code of the entry just before,** Y is that entry's aside. So "Cooked 8-9. While cooking I listened to the radio" is one entry.
- If X has a later start of its own and Y has no end, Y goes on through X. So "worked at 9 while minding Tom from 10 to 11" is work until 11.
- **Where the entry has both ends, X keeps any times of its own.** A bare start falls within the entry if it can, and otherwise goes by the story's order. With no start, X's end or length counts from the entry's start. So in "worked 9-5 while minding the kids", "for an hour", "from 9 to 10" and "until 10" all mean 09:00 to 10:00, and "until 6" outlasts the work. "With the radio on for an hour" is read the same way. But the times have to follow the words that they're for: in "worked 9-5 listening to the radio for an hour", or with a comma before "for", the radio lasts as long as the work. Where the entry lacks an end, X's end or length is the whole entry's, so "bed at 10 while reading for an hour" is an hour of sleep.
- An "I" that follows a word such as "and", "until" or "which" is part of X, so "cooked 8-9 while my wife and I chatted" is one entry. With no such word, "cooked 8-9 while watching a film I like" is misread as two, so write "that I like".

### What's listed to check

Besides phrases with no code, times that couldn't be read or have no words, entries that get no time, and long gaps:

- **An entry whose inferred time takes over 60 minutes, as main, from entries with both ends.** "Work 9-5, lunch at 1, bus 5-6" keeps its four-hour lunch, and lists it. An entry takes nothing from an aside, or in a minute that was stated to have its own code. Time also counts as inferred if it's placed by a length alone, lies between a start and an end told of different things that go together only within the limit, or is carried on through an aside.
- **What usual lengths leave of a window,** if over 60 minutes of it is unknown.
- **Any entry but sleep whose bare start is put between midnight and 04:00,** as in "TV 8pm-11pm, read 12-1". A waking is an end, so it isn't listed for that.
- **Any [bare bedtime](#bedtimes-and-wakings) that's put from 09:00 to 17:59,** even a first entry's. The words can't settle these, so "breakfast 7:30-8, bed at 10, up at 1" keeps its Sleep from 10:00 to 13:00, and "lunch 12-1, slept 2-4" its afternoon. One that's wrongly put before 09:00 isn't listed, as in "up at 6, bed at 8, up at 6".
- **Any waking that gives Sleep time between 09:00 and 21:00,** unless it's the first entry or is joined to a sleep's start. "Sat down at 9, got up at 10" keeps its half hour of Sleep, since the words can't settle it. "Nap, up at 2" is listed too, and "nap at 1, up at 2" isn't.
- **Any range that ends as it starts.** "08:00-08:00" is still read as 24 hours, and "8-8" as twelve. That includes one that's joined from two entries.
- **Any entry that leaves a secondary activity with no main one,** as "worked 9-5 while minding the kids until 6" does from 5. It isn't listed for minutes whose main phrase is already listed as having no code.

## The rules, and what's proved

These proofs start from entries whose times and codes have been read, and hold for any such entries and any settings. **They don't say that the text was read rightly, or that the page and the exports show what was worked out.** A misread diary meets every rule here, and may have nothing listed to check, so look at "How it was read". [More is left out](#where-the-proofs-stop).

An aside is what an entry says went on at the same time, as after "while". A gap is a stretch that no entry with both ends covers, and inside which the diary gives no time, outright or by a length. Windows, limits and interruptions are [explained above](#usual-lengths-and-own-limits).

- **Every diary covers exactly 1,440 minutes,** in 144 slots that each have one main activity or an unknown.
- **An overlapped activity is kept as secondary.** In each minute the main activity is the highest in priority that isn't an aside, and every other coded activity is secondary. One that's secondary for even a minute is in that minute's slot, as secondary or as main. A slot lists its secondary activities once each, in order of priority.
- **A gap longer than its limit is never filled in.** Its minutes have no activity, and every slot that it touches has an unknown main activity, even when small holes are closed. This is proved only of the [gaps that reading leaves](#where-the-proofs-stop).
- **Stated times stand, before rounding.** An entry with both ends keeps them, apart from stretching, and its activity is main or secondary in every minute between them. Rounding can still leave a short one out of the slots.
- **An entry with only a start runs to the following start,** if the limit allows and it doesn't share its window. A usual length may end it sooner.
- **An entry with only an end runs from the end of the entry before,** if that has an earlier one and the limit allows. The first entry runs from the day's start. It also waits for any earlier entry with both ends that finishes before it does, so in "worked 9-5, lunch 1-2, home at 5:40" the journey starts at 5. A usual length may start it later.
- **Entries with no time between them share their window,** if it's within the limit and holds their stated lengths and a minute for each of the others. Each gets its stated length, or else an even part of the rest, to within a minute. One with a shorter usual length gets just that. The shares keep the written order and never overlap. They leave nothing between them, except what usual lengths leave before an entry that keeps its own end.
- **A window that's over its limit gives its entries no time.** An interruption gets its end first, and so has no window.
- **No entry in a window outlasts its usual length,** unless it stated a length or is stretched.
- **An interruption fills no gap.** It had only a start, gets no more than its usual length, and is never stretched. That it lies wholly inside an entry with both ends is checked on every call. The test for an interruption, and the end that it gives, are proved to follow the rule above. That just the entries which pass it get that end is only tested.
- **If no activity has a usual length or an own limit,** the slider's is the only limit, no share is shortened and nothing is an interruption.
- **Counting out lengths makes up no time.** A start or an end is added only to make an entry as long as it said, or to reach the day's edge. It's counted from the entry's own time, a neighbor's, or the end of whatever was still going on then. So it can shorten a gap from either end, but never splits one.
- **Inferred time may overlap an entry with both ends, but is listed to check if it takes over an hour from such entries as the main activity.** Telling which time is inferred, and whether a given minute was taken, is only tested.
- **"Stretch stated ends" stretches an end over the whole gap after it,** if the entry has some time, the gap is within both its limit and the slider's, and no other entry was to be placed there. It moves only an end that was stated or follows from a stated length, by no more than either limit, and takes no minute that an entry would have had without it. That sleep isn't stretched past a waking is only tested.
- **A slot goes to whatever holds the most of its minutes,** which may be unknown, unless it touches a long gap or is in a hole that's closed. A tie goes to what came first.
- **"Close small holes" closes every small hole but the [exceptions](#small-holes), and changes no other slot.** A closed slot gets the main activity from just before the hole, and secondary activities from its own minutes alone. The day before rounding doesn't change, and nor does a slot that had a main activity. No slot becomes sleep, and none is filled where an uncoded main phrase has time. Unticked, it changes nothing. Which other entries keep a hole open, and finding the code of "slept", are only tested.
- **The rounding report adds up.** Each line has its activity's minutes before rounding, gained, lost and in slots, and its secondary minutes before and after, summed over the diaries. Those before, plus those gained, less those lost, are those in its slots, with small holes closed or not. No activity is listed twice, or left out unless all its figures are zero.
- **No two activities share a code,** and no change gives two diaries the same id. A saved project's codes are checked as it's loaded, and its ids aren't.

### Where the proofs stop

**Reading can hide a gap.** It joins entries, adds getting up and carries an entry on through its aside, all before the gap rule applies. Whatever it takes for one entry's start and end is never seen as a gap, however long it is. That it parts a start and an end told of different things is only tested. It takes an end for the whole entry's if a comma sets it off, or with no "while" or "and", as in "worked from 9 with the radio on until 5".

That each entry is given its main activity's usual length and own limit, and telling a nap, are only tested.

Three steps of reading have proofs of their own. Finding the words and times that they're given, and putting their results together, is only tested.

- **Choosing a.m. or p.m. by the story's order makes up no time.** Each time is one that the entry gives, follows from its length, or is an edge of the day. An aside with no start of its own gets its entry's, and no other. A bare bedtime never starts before noon if an earlier entry's end, or its start if it has no end, was put at noon or later. Telling a bedtime is only tested. So is the rest of choosing the right half of the day or the right night, and all choosing by words such as "lunch", "tonight" and "for the night", by a range's other end or by the 24-hour clock.
- **An entry gets its end from the next one only if it has no clock time for an end,** and the two have the same code or say "started" and "finished". A join never lengthens an entry with a start and a length, and never merges "finished work at 5" or "home at 5" into an entry with another code. That entries are joined whenever they should be is only tested.
- **Getting up is added only at a waking that some start follows within 30 minutes.** It's given no end, so the gap rule applies to it. That it then takes no more than 30 minutes is only tested.

The proofs say nothing of a crash or a hang. That no text causes one is only tested.

### What's only tested

- **On drawn diaries, from the text on:** that told times stand and long gaps stay unknown, with starts, ends, lengths, wakings and joins mixed at random (`reading/entries.tests`), the rules on wakings, the 24-hour clock, ends that are told twice, asides with times of their own, lunches and distances. Also what's listed to check: each entry that gets no time, other than a bare waking, each time with no words, each long entry whose start and end were told of different things, starts in the small hours, ranges that end as they start, and secondary activities with no main one.
- **On drawn wordings:** that a bedtime in the coming night gives no sleep earlier in the day, where a bare one goes once the afternoon has begun or with "for the night", and which bedtimes are listed (`reading/bedtimes.tests`), that an opening changes nothing, and nor does "just" or the like before it (`openings.tests`), that an aside with no times has just its own entry's minutes (`asides.tests`), that each way to tell an end reads as its plainest form (`endings.tests`), that what wasn't done gives no code (`coding/denials.tests`), and which wakings are listed. Keeping "care" apart from "car" is tried on made-up words of that shape.
- **On drawn diaries and timings, against a slow model** (`window_model.tests`): where each entry goes, with naps, interruptions and stretching, each long gap and its limit, and which remainders are listed. The model has no stated lengths, joins or asides.
- **On drawn surveys, in each layout:** that pasting gives back the same diaries, also with headers to skip. With the first box ticked, two labeled respondents never share a diary.
- **On drawn surveys, against a slow model** (`survey_model.tests`): all four exports with each slot's source, the tempogram's counts, the last two strips and their ticks. It closes small holes too, and `holes.tests` tries it on crowded diaries under low limits. The model's entries all have both ends. Six such surveys are also pasted into the page, whose totals, tables and download are read back.
- **On examples:** the rest of reading, including "while", finding phrases, the codebook's file, typical timings, what's said to have been assumed or closed, the source of time that's inferred other than by stretching or closing a hole, the browser's storage, Undo and the rest of what's drawn.

## Choices where the brief is silent

- The day runs from 04:00 to 04:00, and can start at any hour from 00:00 to 06:00. A first entry such as "slept 11 to 7" is the night before.
- The gap limit starts at four hours, and the night gets no exception until Sleep has its own. "Bed at 11" leaves five hours unknown, while "bed at 11 for the night" and "bed at 11, up at 7" state an end.
- Entries with no time between them share their gap evenly, and the limit applies to the whole gap. So the example at the top needs one later time before its cooking and its bus are placed.
- A gap after a stated end stays unknown unless you tick "Stretch stated ends", apart from the half hour of getting up and any small hole that you close.
- What follows "while" stays secondary, whatever its priority, because the respondent said so.
- A slot that reaches even a minute into a long gap is unknown. The report counts that as a loss. The slot still keeps any secondary activity from its other minutes.
- A tie in a slot goes to what came first. A slot can have several secondary activities, so rounding never loses secondary time, except to the same activity as main. Something that interrupts a slot's main activity too briefly to take the slot is secondary there too.
- The first phrase in an entry decides its code, so "bus to work" is travel. An [opening](#openings) doesn't count. An entry with no code holds its time as unknown, and gives way to any coded one that overlaps it.

## The code

In site/src, `rules/` has the proved stages, which `rules/convert.stet` joins, and `rules/proofs/` has their lemmas. `reading/` turns text into entries, `coding/` is the codebook, `figures/` works out what's shown and `views/` draws it. `project.stet` is what's saved, and `state.stet` holds it.

Of Stet's parts it uses the look, data_table, sortable, undo, uploads, icons, dialog, tabs, toasts, tooltips, shortcuts and MultiSelect. It leaves out code_view's field, since that doesn't wrap lines and a diary is prose, and panes, since the page scrolls as a whole and its columns stack on a phone.
