# Reviews

## 2027-01-09, after "Close small holes" (1f57acc)

I tried about 200 hand-written diaries, 29 pasted layouts, codebook files, Undo, reloading, full storage, and a survey of 1,000 diaries (7 s, with a download). I also ran 15,000 jumbled diaries under mixed settings against the rules on 144 slots, long gaps, secondary activities, closed holes and the report's sums. None panicked or broke a rule, and I found nothing wrong with closing holes. The bugs are all in reading text.

### Bugs, worst first

Each was seen on the page, with the starter's codes and first settings. "No warning" means that it said "Every entry has a code and a place."

1. **A range whose end has "about" loses its start.**
   - Input: `Up at 7, breakfast 7:30-8, gym 9 to about 10, lunch 12-1, work 1-10, bed at 10 for the night`
   - Right: Exercise 09:00–10:00. README.md gives both `9 to 5` and `around 6pm`, and "gym from 9 until about 10" is read that way.
   - Got: Exercise 10:00–12:00, with the stated hour unknown, and no warning. With "gym 9 until about 10" it's 08:00–10:00.

2. **"Care" is taken for "car".**
   - Input: the same day, with `took care of the baby 9-12` in place of the gym.
   - Right: Childcare, since "baby" is the only phrase of the codebook there.
   - Got: Travel 09:00–12:00, and no warning. The recoding dialog says "because of “car”".
   - Recoding spreads it. In `car to work 8-9, took care of the baby 9-10`, mapping "care" to Childcare makes the drive Childcare too. Loading a codebook with the rows `1,Driving,car` and `2,Caring,care` (columns code, name, phrases) drops Driving's phrase without a word, and "car to work" becomes Caring.

3. **An amount is read as a time, and can move the rest of the day by twelve hours.**
   - Input: `Up at 7, breakfast 7:30-8, swam 1500 metres, work 9-5, dinner 6-7, TV 7-10, bed at 10 for the night`
   - Right: Exercise 08:00–09:00, Paid work 09:00–17:00 and Sleep from 22:00, as with "swam" alone. The number has its unit, so it isn't README.md's "title that looks like a time".
   - Got: Exercise 15:00–18:00 and Paid work 21:00–04:00, with the night's sleep as secondary. All that's listed is that nothing was written for 08:00–15:00.
   - With `ran 5.25 km` there, Exercise takes 05:30–07:00 from Sleep, with no warning.
   - `Up at 7, breakfast 7:30-8, work 9-5, dinner 6-7, read 10-15 pages, bed at 10 for the night` has reading 10:00–15:00 and sleep from 10 in the morning, with no warning.

4. **"Tonight" turns a midnight bedtime into noon.**
   - Input: `Up at 7, breakfast 7:30-8, work 9-5, dinner 6-7, TV 7-12, went to bed tonight at 12, up at 7`
   - Right: Sleep 00:00–04:00, as it is without "tonight". README.md says that the word puts a bare start after noon, but nobody means midday by it.
   - Got: sleep from 12:00 to 19:00, as secondary to work and dinner and as main for 17:00–18:00. The night is unknown, and there's no warning. Ending with "bed at 12:30 tonight for the night" gives sleep from 12:30 in the afternoon.

5. **Common ways to write a time or a length are dropped or misread, and not listed.**
   - Input: the day in bug 1, with each of these in place of its gym.
   - Right: the time that's written, or else a place on the list, which README.md promises for "times that couldn't be read". None gets a warning.

   | Entry | Right | Got |
   |-|-|-|
   | `gym at half-past nine` | 09:30–12:00 | 08:00–12:00 |
   | `gym at ten minutes to nine` | 08:50–12:00 | 08:00–08:10 |
   | `gym at 9 for half-an-hour` | 09:00–09:30 | 09:00–12:00 |
   | `gym from 9 up to 10` | 09:00–10:00 | 09:00–12:00 |
   | `gym at 9 for 1 hour 30` | 09:00–10:30 | 09:00–10:00, "as stated" |

6. **A spreadsheet with ids such as 1001A or 1001-01 becomes one diary.**
   - Input: paste `1001A⇥breakfast 7-8, work 9-5` and `1001B⇥breakfast 8-9, TV 9-12` on two lines, where ⇥ is a tab.
   - Right: two diaries, since "a spreadsheet's first column names the respondent". The ids 999A and 999B give two.
   - Got: one unnamed diary, in which the ids are times. The preview's count shows it, but ticking "Every label before a colon is a name" doesn't help. A thousand such rows became one diary too.

7. **A date's year is read as a time.**
   - Input: paste `Ana⇥9/1/2027⇥up at 7, breakfast 7:30-8, work 9-5`, or write a diary that opens `Tuesday 9/1/2027.`
   - Right: Sleep until 07:00, Eating 07:30–08:00 and Paid work 09:00–17:00. Under "Pasting", README.md says that dates aren't times.
   - Got: the day's story begins at 20:27, and the only coded time is Paid work 21:00–04:00. Four things are listed, but none says that the date was taken for a time.

### For the owner to decide

README.md names or implies each of these. I tried them, and each can put wrong slots in an export.

- **Should a respondent's name that holds a phrase be flagged?** Pasting `Ana: breakfast 7-8, work 9-5` and `Bo Banks: breakfast 8-9, TV 9-12` gives just Ana, with Bo's morning as her evening, and no warning. The first tick box avoids it.
- **Should one respondent's rows for two days be one diary?** `Ana⇥Mon⇥breakfast 7-8, work 9-5` and `Ana⇥Tue⇥breakfast 8-9, TV 9-12` put Tuesday's breakfast at 20:00 on Monday, with no warning.
- **Should a long entry be listed where the gap rule can't see it?** `breakfast at 7 with the radio on until 5` is ten hours of Eating under a four-hour limit, and isn't listed.
- **Should a title that looks like a time be listed?** In `breakfast 7-8, watched 1917, work 9-5, dinner 6-7, TV 7-10, bed at 10 for the night`, it also moves the work to 21:00–04:00.
- **Should "for 400m" be a length?** `swam at 8 for 400m` runs until 14:40, and isn't listed.
- **Should "morning" settle a time, as "evening" does?** In `work 9-5, dinner 6-7, this morning I ran 8-9`, the run is at 20:00, and isn't listed.
- **Should a title need more than a lack of codes?** A pasted diary whose first line is `Woke up` or `Juggled` takes that as its name, and loses the entry.

README.md's open question, on a small hole that's a gap over the limit, is still open.
