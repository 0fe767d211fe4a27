# Diaries to Time Slots

This web page is for survey coders. It turns a loosely written account of a day, in English, into 144 coded ten-minute slots, and keeps main activities apart from what was done at the same time. It has no server, so the diaries stay in your browser's storage.

It's written in Stet, whose pages are experimental, and it has been tried only in Chromium.

    stet run --watch    # serves it at http://127.0.0.1:8080 (needs Node 22.15 or later)
    stet test           # runs the tests
    stet prove          # proves the claims
    stet release        # writes the site to site/dist

## From a pasted diary to an export

1. Press **Paste diaries**, paste this text, and press **Add 1 diary**. It takes the place of the six samples.

   ```
   # Gus
   Up at seven, cooked while minding the baby, then bus to work.
   Worked 9 to 5, lunch 12:33-1:08, home at 5:40.
   Pottered, dinner at 6:30, TV 7-10:30. Bed at 10:30 for the night.
   ```

2. The list beside the diary says that “Pottered” has no code. Press **Code it**, and choose **Housework**.
3. Look at the four strips, which show the day as written, with its ends inferred, with its overlaps resolved and rounded to slots. Click a strip to see why a slot was coded as it was. Check **How it was read** too, since [some misreadings](#known-limits) aren't listed.
4. Open **Report & export**, which shows that rounding moved 5 minutes from Paid work to Eating. Download **Episodes** to get this file:

   ```
   diary,name,start,end,minutes,main,main_name,secondary
   7,Gus,04:00,07:00,180,110,Sleep,
   7,Gus,07:00,08:00,60,310,Cooking,380
   7,Gus,08:00,09:00,60,900,Travel,
   7,Gus,09:00,12:30,210,210,Paid work,
   7,Gus,12:30,13:10,40,120,Eating,210
   7,Gus,13:10,17:00,230,210,Paid work,
   7,Gus,17:00,17:40,40,900,Travel,
   7,Gus,17:40,18:30,50,320,Housework,
   7,Gus,18:30,19:00,30,120,Eating,
   7,Gus,19:00,22:30,210,820,TV & screens,
   7,Gus,22:30,04:00,330,110,Sleep,
   ```

## What's proved, and what's only tested

The proofs start from entries whose times and codes have been read, and hold for any such entries and any settings. **They don't say that the text was read rightly, or that the page and the exports show what was worked out.** These things are proved:

- **Every diary covers exactly 1,440 minutes,** in 144 slots that each have one main activity or an unknown.
- **An overlapped activity is kept as secondary,** and each slot is [rounded by the rule](#overlaps-and-rounding).
- **A gap longer than its limit is never filled in.** This covers only the gaps that reading leaves. Whatever the reader takes for one entry's start and end is never seen as a gap, however long it is.
- **Stated times stand before rounding, and missing ones are [filled in by the rules](#missing-starts-and-ends).** That sleep isn't stretched past a waking is only tested. No entry in a window outlasts its usual length, unless it stated a length or is stretched. With no usual lengths or own limits, only the slider sets a limit, and nothing is shortened or is an interruption.
- **An interruption had only a start, gets no more than its usual length and is never stretched.** The test for one, and the end that it gives, follow the rule. That it lies inside an entry with both ends is checked on every call, and that just the entries which pass the test get that end is only tested.
- **[Closing small holes](#small-holes) closes all but the exceptions, and changes no other slot.** Which entries keep a hole open, apart from those with an uncoded main phrase, is only tested, and so is finding the code of sleep.
- **Inferred time that takes over an hour from stated entries is listed to check.** Telling which time is inferred, and whether a minute was taken, is only tested.
- **[The rounding report](#exports-and-explanations) adds up,** and leaves out no activity unless all its figures are zero.
- **No two activities share a code,** and no change gives two diaries the same id. A saved project's codes are checked as it's loaded, and its ids aren't.

Three steps of reading have proofs too, though finding their words and times and combining their results is only tested.

- **Choosing a.m. or p.m. by the story's order makes up no time.** Each time is given by the entry, follows from its length or is an edge of the day, and an aside with no start gets its entry's. A bare bedtime never starts before noon if an earlier entry's end, or its start if it has no end, was put at noon or later. Telling a bedtime, and all other choosing of the right half of the day, is only tested.
- **An entry gets its end from the next one only if it has no clock time for an end,** and the two have the same code or say "started" and "finished". A join never lengthens an entry with a start and a length, or merges "finished work at 5" or "home at 5" into an entry with another code. That entries are joined and parted whenever they should be is only tested.
- **Getting up is added only at a waking that some start follows within 30 minutes,** and the gap limit applies to it. That it takes no more than 30 minutes is only tested.

Everything else is only tested. That includes giving each entry its activity's timings, telling a nap, and that no text causes a crash or a hang. Most rules of reading, pasting and the list to check are tried on generated diaries. Two slow models check where entries go (`window_model.tests`, with no stated lengths, joins or asides) and the exports and charts (`survey_model.tests`, whose entries all have both ends). The rest, including the codebook's file, storage, Undo and most of what's drawn, is tested on examples.

## The rules

Examples use the starter's codes and the first settings. The day runs from 04:00 to 04:00, and can be set to start at any hour from 00:00 to 06:00. A first entry that would run past the day's end, such as "work 22:00-06:00", is about the night before. Settings apply to every diary, are saved and can be undone.

### Pasting

- `# Name` always begins a diary, and a blank line ends one that has no heading. Such a diary takes its first line as its name, if that could be a name and more follows. Each opened file keeps its own diaries.
- `Name:` begins a diary after a blank line, in a diary that began the same way, or while the current diary has no time yet. It doesn't with only a time after it, as in "Choir: 7-8pm".
- A name has at most four words, and no time or phrase of the codebook. Within a name, dates and ids such as R1001 aren't times.
- With **Every label before a colon is a name**, a diary begins at any line that starts with one to four words or numbers, a colon, and a space or the line's end. That includes `Mrs Cook:`, `1001:` and `Note:`, but not `07:00:` or a label in a spreadsheet's later columns.
- A spreadsheet's first column names the respondent, even if it's a number such as 0700, and a row that leaves it empty goes with the row above. Two times in neighboring columns are a start and an end, unless they're bare numbers.
- **Skip the header row** leaves out the first line that isn't blank, of the pasted text and of each file.
- Both boxes are off each time the dialog opens, and apply to files that are already open. Editing the text makes it one text with one header, so tick them before you edit several files.

### Codes and phrases

- The starter's codes are made up, and you can load your own scheme from CSV. Any phrase under "How it was read" can be recoded, which applies to every diary.
- The first phrase in an entry decides its code, so "bus to work" is Travel. An entry with no code holds its time as unknown, and gives way to any coded one that overlaps it.
- A word's endings don't matter, so "bake" finds "baked" and "baking". A word with one vowel and one letter after it differs from the same word with an "e", so "care" and "caring" aren't "car". That doesn't hold if the letter is s, w, x or y, so that "buses" finds "bus".
- What wasn't done gives no code. That's whatever follows "no", "not", "never", "skipped" or a word ending in "n't", up to the next "and", "but" or "while", or the entry's end. To code it, map a phrase that includes that word, such as "didn't go to work".
- A phrase has one activity. If a codebook's file gives it to two, even as "shop" and "shopping", the later row keeps it, and the page names what it dropped until you dismiss that.

### Entries and their times

A line break, a comma, a full stop or "then" ends an entry.

| To give | Write |
|-|-|
| A start | `at seven`, `7.30`, `0730`, `quarter to eight`, `around 6pm`, `after 8` |
| An end | `until 9`, `before 9am`, `up at 7`, `home at 6`, `finished work at 5`, `all night` |
| Both, or a length | `9 to 5`, `between 7 and 8`, `9-12 and 1-5`, `for an hour and a half`, `for 1 1/2 hours` |

- "At 10 to 8" is 7:50, and likewise for 5, 20 or 25, and after "by" or "until". "Worked 10 to 8" and "at 10 to 11:30" are ranges.
- A number with a bare "m" is a length only after "for" or after hours, as in "for 40m" and "1h 30m". So "swam 400m" and "took 40m" have none.
- "All night", "overnight" and "through the night" end anything at the day's end. "For the night" ends only a sleep, so "put the kids to bed for the night" has no end. If a bare hour also ends such an entry, it's after midnight.
- "Before 9" is an end, so "bed before 11" is a sleep that ends at 11. With a waking, getting home or finishing, as in "up before 7", it means "at".
- "Home", "got home", "back home", "arrived home", "got back" and "got in" tell when a journey ended, even with "from work" or another place. So do "back from" and "came back from", but "drove back from work at 6" starts a journey.
- "But finished work at 12", "stopped work at 12" and "work finished at 12" all mean "finished work at 12", and likewise for other activities. "Stopped at the shop at 12" and "swam after work finished at 5" are starts.
- "Worked until lunch at 12" ends one activity and starts the other. The time has to follow "at", "by", "around" or "about", or begin a range, with no comma or "and" before it.
- An **opening** has no time and begins "after", "before" or "when I finished". It's no entry and gives no code, so "after work, I went to the gym" is just the gym. "Just", "straight", "right", "soon" or "shortly" may come before its "after" or "before". It runs to the next "I" or "we", or else to its comma, unless its first word seems to run on into an entry, as in "after dinner TV,".

### A.m. or p.m.

A time is **bare** if nothing settles its half of the day, and then it goes wherever it keeps the story in order. [Bedtimes](#sleep-and-wakings) have further rules. Besides am and pm, these things settle a time:

- A leading zero, or an hour past twelve, puts that time on the 24-hour clock. The whole diary is on it if all its times are written like `09:00` or `1030`, and one is 13:00 or later.
- A range's end can settle its start, as in "slept 10-11am".
- "Lunch", with the code of "ate", puts an hour from 11:00 to 3:59 in the daytime. That's its start, or else its end if no start says am or pm.
- "Afternoon", "evening" and "tonight" put a start after noon. So do "dinner" and "supper" with the code of "ate" or "cooked", but not in "shopped for dinner".

### Things done at the same time

An **aside** is what an entry says went on at the same time, as with "while", "whilst", "during", "meanwhile", "with the radio on" or "cooked and ate". It stays secondary whatever its priority, and with no times of its own it lasts as long as its entry.

- What "and" adds is an aside if "at the same time" or "in the background" comes before or after it. It's still an entry if it has an aside of its own, as in "and ate with the radio on in the background", or has a second "and" and a time. At the start of a sentence or after a comma, those two phrases mean "meanwhile".
- In "while X I did Y", Y is the main activity. That holds at the start of a sentence and after a comma, a time or "and", and with "whilst", "during" or "we". But what follows "during that time" or "during which", though not "during this time", is an aside of the entry before.
- "While X, I did Y" means the same, except straight after another entry's words and time. So "cooked 8-9 while minding the baby, I ate at 9" keeps the baby with the cooking.
- If such a sentence has no time, and X has the code of the entry just before, Y is that entry's aside. So "Cooked 8-9. While cooking I listened to the radio" is one entry.
- An "I" after a word such as "and", "until", "that" or "which" is part of the aside, as in "while my wife and I chatted".
- If the entry has both ends, an aside keeps any times that directly follow its words. A bare start falls within the entry if it can, and an end or a length alone counts from the entry's start. So after "worked 9-5 while minding the kids", "for an hour" and "until 10" both mean 09:00 to 10:00. In "worked 9-5 listening to the radio for an hour", or with a comma before "for", the radio lasts as long as the work.
- If the entry has no end, an aside's end or length is the whole entry's, so "bed at 10 while reading for an hour" is an hour of sleep. If the aside has a later start, the entry is **carried on** through it, so "worked at 9 while minding Tom from 10 to 11" is work until 11.

### Sleep and wakings

Sleep is whichever activity has the code of "slept". It's a **nap** if its start or its end is told with a form of "nap" or "doze", other than "dozed off". A **bedtime** is the start of any other sleep, even in "brushed my teeth and went to bed", but not in an aside. For a bare bedtime, the first of these rules that applies wins:

1. If its waking says "next morning" or "next day", it's between 6 p.m. and 6 a.m.
2. From 6:00 to 11:59 with "for the night", it's in the evening, unless it's the first entry. So "TV 7-11, bed at 6 for the night" is at 18:00. "All night" and "overnight" don't do this.
3. [A word](#am-or-pm) such as "evening" settles it, except that "tonight" doesn't from 12 to 6.
4. In a first entry that says "slept", "sleep", "sleeping", "asleep" or "bed", a time from 9:00 to 2:59 is at night. So "slept 11 to 7" is the night before.
5. Once a time from noon on has been written, outright or by a length, it's never before that noon, so "work 8-4, bed at 10:30" is at 22:30. From midnight to 06:00 it's then in the coming night, as is one with "am", and after that so is any other bedtime before noon. But a bare hour stays in the afternoon or evening if that's at most 30 minutes before the latest time written, as in "lunch 12-1, slept 2-4".
6. Otherwise it goes by the story's order, inside the diary day.

A bedtime at or past the day's end gets no time, and nor does its waking. A **waking** ends a sleep, by these rules:

- Its forms are `up`, `got up`, `get up`, `woke`, `woke up`, `wake`, `wake up`, `awake`, `alarm`, `got out of bed`, `get out of bed` and `out of bed`, with or without "I" or "was". It may go on with `again`, `early`, `late`, `(the) next morning` or `(the) next day`, and the last two put it after midnight. It may also go on with "and" and another activity, which starts then. With any other word it's no waking, so "woke the kids" is Childcare.
- It needs a time. With none, or with a range or a length that "and" doesn't give to another activity, it's an ordinary entry. "Got out of bed" is then coded as "got up" is.
- A second waking within two hours of the last ends no sleep, unless an entry with sleep as its main activity comes between. The time between them goes to whatever was written there, or is unknown. "Slept until 6" is no waking, so a "got up at 7" after it ends another sleep.
- **Getting up** fills the time from the last such waking to the next start, if that's 30 minutes or less and within the gap limit. It's coded as "got up" is. If the next entry has no start, that begins at the waking instead.

### A start and an end in two entries

- An entry with only a start, directly followed by one with the same code and only an end, is one entry, as in "started work at 9, worked until 5". "All night" and "for the night" count as ends. A bare "finished at 5" ends only an entry that says "started" or "began" and has no end, and is otherwise a phrase to code. "Home at 6" joins nothing.
- A start and an end that were **told of different things** are parted if they're over the gap limit, which leaves a long gap. Things differ unless the same phrase of the codebook codes both. That covers "breakfast at 7:30, lunch until 1", and an end or a length after "while" or any "and", even in "from 9 worked with Tom and Ann until 5".
- They still go together for a sleep that isn't a nap, where the start says "started", "began", "arrived" or "got to", and where the end is a waking or is like "finished work at 5".
- A waking or "finished work at 5" can bring forward the end that a start and a length make, but can't put it off. So in "nap at 1pm for 20 minutes, up at 7pm", the waking ends another sleep, which isn't a nap. A length with no start is counted back from such an end.
- An end that's told again up to two hours earlier, as in "worked 9-5, finished work at 4:50", leaves the first as it is, and gets no time. Nor does "finished work at 7" straight after something else that ended at 7.

### Missing starts and ends

A **gap** is a stretch that no entry with both ends covers, and inside which the diary gives no time, outright or by a length. A **window** is the time that one entry lacking a start or an end would fill, or that several would share. The slider's gap limit starts at four hours, and the night gets no exception, so "bed at 11" alone leaves five hours unknown.

- An entry with both ends keeps them, apart from stretching. Its activity is main or secondary in every minute between them, though rounding can leave a short one out.
- A length is counted from the entry's own time, a neighbor's, or the end of whatever was still going on then, and stops at the day's edge. So it can shorten a gap from either end, but never splits one.
- An entry with only a start runs to the following start, unless it shares its window or a usual length ends it sooner.
- An entry with only an end runs from an earlier end of the entry before, or from the day's start if it's first. It waits for any earlier entry with both ends that finishes before it does, so in "worked 9-5, lunch 1-2, home at 5:40" the journey starts at 5.
- Entries with no time between them share their window in the written order, if it holds their stated lengths and a minute for each of the others. Each gets its stated length, or else an even part of the rest, to within a minute.
- A window that's over its limit gives its entries no time, even for usual lengths.
- Apart from getting up and small holes, a gap after a stated end stays unknown unless you tick **Stretch stated ends**. Then an end that was stated, or follows from a stated length, is stretched over the whole gap, and takes no minute from another entry. The entry must have some time, the gap must be within both its limit and the slider's, and no other entry may be due there. Sleep is never stretched past a waking.

### Usual lengths and own limits

An activity's dialog has two optional whole numbers of minutes, "Usual length" (1–720) and "Own gap limit" (0–720), which the priority list shows. The codebook's file has them as usual_minutes and gap_limit, where missing or empty means none, and a bad value is refused with a reason. The starter has none. **Use typical timings** fills the empty ones as one Undo step, with usual lengths of 30 for the codes of "ate" and "shower" and 60 for "cooked", and limits of 600 for "slept" and "worked".

- An entry goes by its main activity, so an aside that stands alone has neither setting. Its limit is that activity's own, higher or lower, or else the slider's. A nap always has the slider's limit, but keeps any usual length of Sleep.
- A window's limit is the lowest among its entries that have neither a stated nor a usual length, or among all if there are none. A gap has its window's limit, the highest where windows overlap, or else the slider's.
- Joining a start and an end uses the joined entry's limit. If that parts them, their window has its own, so with typical timings "at 7:30 had breakfast and worked until 1" is breakfast and then work.
- No entry gets more of a window than its usual length, unless it stated a length, and what that frees is shared evenly among the others. If time is still left over, it goes to none of them. An entry with its own end then keeps it, and the others follow one another from the window's start. An end that a usual length gave is never stretched.
- An **interruption** has only a start and a usual length, begins inside an entry with both ends, and has a window that outlasts that entry or is over the limit. It takes its usual length, cut at the diary's next time, and what follows is placed as if that end were stated. So with typical timings, "worked 9-5, tea at 4, home at 5:40" has Travel from 17:00.
- What it interrupts may be an aside, or have an end from a length, and "inside" includes that entry's start but not its end. An entry that's placed by a length alone doesn't count, if ending the interruption would move it away.
- Where an entry is carried on through an aside, the carried part is an entry of its own. So with typical timings, "dinner at 6pm while watching TV 7pm-9pm" has Eating until 18:30 and from 19:00 to 21:00. With "from 6:30pm" in place of the range, each part gets up to 30 minutes.

### Overlaps and rounding

- In each minute, the main activity is the highest in the priority list that isn't an aside, and every other coded activity is secondary. Drag the list to reorder it.
- A slot goes to whatever holds the most of its minutes, which may be unknown, and a tie goes to what came first. A slot that reaches even a minute into a gap over its limit is unknown, which the report counts as a loss.
- Whatever is secondary in any minute of a slot is secondary in that slot, even an unknown one, unless it's the slot's main activity. So is something that overlaps that main activity too briefly to take the slot. Each is listed once, in order of priority.

### Small holes

A **small hole** is a run of one to three unknown slots with a coded slot on each side. **Close small holes** is off at first, and in any saved project that lacks the setting. It acts after rounding, so it shows only in the fourth strip, the counts, the charts, the report and the exports.

- A closed slot takes the main activity of the slot just before the hole, whatever that activity's usual length or own limit. Its secondary activities come from its own minutes alone.
- A hole stays wholly unknown straight after sleep, or if any of it is in a gap over its limit, which takes a limit under 30 minutes.
- It also stays unknown if an entry with no code has any time in it. That's an entry whose main phrase has none, or one with neither a main phrase nor a coded aside.

### What's listed to check

A button such as "2 more below" shows when some of the list is out of sight. The page lists:

- Phrases with no code, times with no words, and entries that get no time, other than a waking that ends no sleep.
- A number that couldn't be read as a time, if it has a colon or follows "at", "until", "till" or "from".
- Gaps over their limit. The message names that limit, and offers to raise the slider only if that's enough.
- A start and an end told of different things that are over the limit, whether they're parted or kept together, unless they're kept together as sleep.
- An entry whose [inferred time](#exports-and-explanations) takes over 60 minutes, as main, from entries with both ends, as in "work 9-5, lunch at 1, bus 5-6". It takes nothing from an aside, or in a minute that was stated to have its own code.
- What usual lengths leave of a window, if over 60 minutes of it is unknown.
- A bare start, other than of sleep, that's put between midnight and 04:00.
- A bare bedtime that's put from 09:00 to 17:59, even in a first entry.
- A waking that gives Sleep time between 09:00 and 21:00, unless it's the first entry or is joined to a sleep's start. So "nap, up at 2" is listed, and "nap at 1, up at 2" isn't.
- A range that ends as it starts, even if it's joined from two entries. "08:00-08:00" is read as 24 hours, and "8-8" as twelve.
- An entry that leaves a secondary activity with no main one, except in minutes whose main phrase is listed as having no code.

### Exports and explanations

- There are four CSV files: Sequences, Slots, Episodes and the Rounding report. An unknown slot has the code 999.
- The report has each activity's minutes before rounding, gained, lost and in slots, and its secondary minutes before and after. Closed holes count as gains and losses.
- A minute is **stated** if an entry with that main activity gave both ends, or one end and a length. Other time is **inferred**. That includes stretched time, interruptions, time that's placed by a length alone or carried on through an aside, and time between a start and an end that go together only because they're within the limit.
- The last column of Slots says "stated" if at least half of the main activity's minutes in the slot were, and otherwise "inferred". It's empty for an unknown slot. A closed slot is always "inferred", and its explanation says that a small hole was closed.
- The second strip, "How it was read" and a slot's explanation say when a usual length or an own limit decided, and the strip gives that band a dotted edge. A usual length is named only where it ended an interruption or shortened a share. An own limit is named only where it ruled a window out, or the slider's would have done otherwise.

## Known limits

These wordings are misread, and the misreading isn't listed to check unless its row says so. One wrong time can move the rest of a day by twelve hours.

| This wording | Is read as | Write instead |
|-|-|-|
| gym 9 to about 10, gym 9 until about 10 | having no start at 9 | gym from 9 until about 10 |
| gym from 9 up to 10 | having no end | gym 9 to 10 |
| half-past nine, half-an-hour | no time | half past nine, half an hour |
| ten minutes to nine | a length of ten minutes | ten to nine |
| for 1 hour 30 | one hour | for 1 hour 30 min |
| Breakfast at 7h30, 13.30 hrs gym | a length | 7:30, 13:30 hrs |
| swam for 400m | 400 minutes | swam 400m |
| swam 1500 metres, ran 5.25 km, read 10-15 pages, watched 1917, 9/1/2027 | a time | Leave the number out. |
| work from 9 with a 20 minute break | 20 minutes of work | Give the work both ends, and the break its own entry. |
| gym 10am-9:30am | nearly 24 hours | Correct the slip. |
| work 09:00-05:00, bed at 09:30 | ending or starting in the morning | 9:00-5:00, 9:30 |
| dinner 6-7, this morning I ran 8-9 | a run at 20:00 | ran 8-9am |
| Slept 8:30 to 6, Lights out at 11 or Bed at 3, as a first entry | a daytime sleep, listed only from 09:00 to 17:59 | Add am or pm. |
| Up at 6, bed at 8, up at 6 | sleep from 08:00 | bed at 8pm |
| bed tonight at 12, with no earlier time from noon on | sleep from noon, which is listed | bed at midnight |
| bed at 4am for the night, with no earlier time from noon on | sleep from the day's start, as is midnight if days start then | Add an afternoon or evening entry before it. |
| TV 8pm-11pm, bed at 11, woke at 2, back to sleep at 2:30 | adding Washing & dressing | slept 11-2, back to sleep at 2:30 |
| Cooked and juggled, while minding the baby and juggling | losing the half with no code | while juggling |
| read on the bus, cooked (radio on), cooked as I listened to the radio | losing the second activity | read while on the bus, cooked with the radio on |
| cooked 8-9 while watching a film I like | two entries, and "like" is listed | a film that I like |
| at 7 finished dinner and watched TV | having no TV | finished dinner at 7 and watched TV |
| back from work, with no time | Paid work | back from work at 6 |
| immediately after work I swam | Paid work | straight after work I swam |
| after Sunday lunch, walked | adding a meal | after Sunday lunch I walked |
| after lunch walked the dog, I had tea | having no walk | after lunch I walked the dog |
| breakfast at 7 with the radio on until 5, or any end that a comma sets off | ten hours of Eating, over any limit | Give the breakfast its own end. |
| drove to work at 8, drove home until 6 | ten hours of stated Travel | Give each drive both ends. |
| emails at 9, dinner at 6pm, with typical timings | nine hours of Paid work | emails 9-9:30 |

Finding phrases goes by spelling alone. "Past" and "paste" are one word, as are "suit" and "suite", and "shoping" isn't "shop". A denial drops what was done in "didn't finish work until 7", "couldn't sleep so read" and "the no 7 bus", which is listed only if no other code is left. It misses "didnt", "cannot", "without", "missed", "work didn't happen", and whatever follows "and" or a second time, as in "no tea and toast". Reword these to say just what was done.

Pasting has limits too, so check the preview's names and count.

- A name that holds a phrase, such as `Bo Banks:`, joins the diary before it. Write `# Bo Banks`, or tick the first box.
- A label such as `Day: Tuesday` straight under `# Ana`, or `Note:` after a blank line, begins another diary. Remove its colon.
- A blank line doesn't end a `Name:` diary, and one respondent's rows for two days make one diary. Give each day its own name.
- With no heading, a first line such as "Woke up" or "Juggled" becomes the name. Add a heading.
- Ids such as 1001A or 1001-01 are taken for times, and make a spreadsheet one diary. Put a letter in front.
- So does one line with no tab, such as a title, and 3,000 such rows can freeze the page for a minute. Remove the line, or skip it as the header.
- A row's cells run together, so separate entries with commas and put "while" before a secondary activity. Leave out columns of dates or episode numbers, which can be read as times.
- If several opened files aren't UTF-8 text, all are left out, but only the last is named.

Saving an activity's dialog overwrites any change that another tab made to that activity while it was open.

## The code

In site/src, `reading/` turns text into entries. Start at `reading/reader.stet`, which lists its passes in order. `rules/` has the proved stages, which `rules/convert.stet` joins, and `diary.stet` runs one diary through both. `coding/` is the codebook, `figures/` works out what's shown, and `views/` draws it. `project.stet` is what's saved, and `state.stet` holds it. The tests share `diary_helpers.tests` and `page_helpers.tests`. The spec functions and the slow models repeat some of the code on purpose, so don't merge them with it.

Of Stet's parts, the page uses the look, data_table, sortable, undo, uploads, icons, dialog, tabs, toasts, tooltips, shortcuts and MultiSelect. It leaves out code_view's field, since that doesn't wrap lines and a diary is prose, and panes, since the page scrolls as a whole and its columns stack on a phone.
