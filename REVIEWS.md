# Reviews

Of the bugs below, 2, 9, 10, 11 and 13 are fixed, and so are 4 and 8 for a bedtime that follows a time from noon on. Of 17, the sleep is now listed if it's put from 09:00 to 17:59. The owner has kept today's answer to every question.

## 2027-01-09, after "Close small holes" (1f57acc)

I tried about 200 hand-written diaries, 29 pasted layouts, codebook files, Undo, reloading, full storage, and a survey of 1,000 diaries (7 s, with a download). I also ran 15,000 jumbled diaries under mixed settings against the rules on 144 slots, long gaps, secondary activities, closed holes and the report's sums. None panicked or broke a rule, and I found nothing wrong with closing holes. The bugs are all in reading text.

### Bugs, worst first

Each was seen on the page, with the starter's codes and first settings. "No warning" means that it said "Every entry has a code and a place."

1. **A range whose end has "about" loses its start.**
   - Input: `Up at 7, breakfast 7:30-8, gym 9 to about 10, lunch 12-1, work 1-10, bed at 10 for the night`
   - Right: Exercise 09:00–10:00. README.md gives both `9 to 5` and `around 6pm`, and "gym from 9 until about 10" is read that way.
   - Got: Exercise 10:00–12:00, with the stated hour unknown, and no warning. With "gym 9 until about 10" it's 08:00–10:00.

2. **"Care" is taken for "car".**
   - Input: the same day, with `took care of the baby 9-12` in place of the gym.
   - Right: Childcare, since "baby" is the only phrase of the codebook there.
   - Got: Travel 09:00–12:00, and no warning. The recoding dialog says "because of “car”".
   - Recoding spreads it. In `car to work 8-9, took care of the baby 9-10`, mapping "care" to Childcare makes the drive Childcare too. Loading a codebook with the rows `1,Driving,car` and `2,Caring,care` (columns code, name, phrases) drops Driving's phrase without a word, and "car to work" becomes Caring.

3. **An amount is read as a time, and can move the rest of the day by twelve hours.**
   - Input: `Up at 7, breakfast 7:30-8, swam 1500 metres, work 9-5, dinner 6-7, TV 7-10, bed at 10 for the night`
   - Right: Exercise 08:00–09:00, Paid work 09:00–17:00 and Sleep from 22:00, as with "swam" alone. The number has its unit, so it isn't README.md's "title that looks like a time".
   - Got: Exercise 15:00–18:00 and Paid work 21:00–04:00, with the night's sleep as secondary. All that's listed is that nothing was written for 08:00–15:00.
   - With `ran 5.25 km` there, Exercise takes 05:30–07:00 from Sleep, with no warning.
   - `Up at 7, breakfast 7:30-8, work 9-5, dinner 6-7, read 10-15 pages, bed at 10 for the night` has reading 10:00–15:00 and sleep from 10 in the morning, with no warning.

4. **"Tonight" turns a midnight bedtime into noon.**
   - Input: `Up at 7, breakfast 7:30-8, work 9-5, dinner 6-7, TV 7-12, went to bed tonight at 12, up at 7`
   - Right: Sleep 00:00–04:00, as it is without "tonight". README.md says that the word puts a bare start after noon, but nobody means midday by it.
   - Got: sleep from 12:00 to 19:00, as secondary to work and dinner and as main for 17:00–18:00. The night is unknown, and there's no warning. Ending with "bed at 12:30 tonight for the night" gives sleep from 12:30 in the afternoon.

5. **Common ways to write a time or a length are dropped or misread, and not listed.**
   - Input: the day in bug 1, with each of these in place of its gym.
   - Right: the time that's written, or else a place on the list, which README.md promises for "times that couldn't be read". None gets a warning.

   | Entry | Right | Got |
   |-|-|-|
   | `gym at half-past nine` | 09:30–12:00 | 08:00–12:00 |
   | `gym at ten minutes to nine` | 08:50–12:00 | 08:00–08:10 |
   | `gym at 9 for half-an-hour` | 09:00–09:30 | 09:00–12:00 |
   | `gym from 9 up to 10` | 09:00–10:00 | 09:00–12:00 |
   | `gym at 9 for 1 hour 30` | 09:00–10:30 | 09:00–10:00, "as stated" |

6. **A spreadsheet with ids such as 1001A or 1001-01 becomes one diary.**
   - Input: paste `1001A⇥breakfast 7-8, work 9-5` and `1001B⇥breakfast 8-9, TV 9-12` on two lines, where ⇥ is a tab.
   - Right: two diaries, since "a spreadsheet's first column names the respondent". The ids 999A and 999B give two.
   - Got: one unnamed diary, in which the ids are times. The preview's count shows it, but ticking "Every label before a colon is a name" doesn't help. A thousand such rows became one diary too.

7. **A date's year is read as a time.**
   - Input: paste `Ana⇥9/1/2027⇥up at 7, breakfast 7:30-8, work 9-5`, or write a diary that opens `Tuesday 9/1/2027.`
   - Right: Sleep until 07:00, Eating 07:30–08:00 and Paid work 09:00–17:00. Under "Pasting", README.md says that dates aren't times.
   - Got: the day's story begins at 20:27, and the only coded time is Paid work 21:00–04:00. Four things are listed, but none says that the date was taken for a time.

### For the owner to decide

README.md names or implies each of these. I tried them, and each can put wrong slots in an export.

- **Should a respondent's name that holds a phrase be flagged?** Pasting `Ana: breakfast 7-8, work 9-5` and `Bo Banks: breakfast 8-9, TV 9-12` gives just Ana, with Bo's morning as her evening, and no warning. The first tick box avoids it.
- **Should one respondent's rows for two days be one diary?** `Ana⇥Mon⇥breakfast 7-8, work 9-5` and `Ana⇥Tue⇥breakfast 8-9, TV 9-12` put Tuesday's breakfast at 20:00 on Monday, with no warning.
- **Should a long entry be listed where the gap rule can't see it?** `breakfast at 7 with the radio on until 5` is ten hours of Eating under a four-hour limit, and isn't listed.
- **Should a title that looks like a time be listed?** In `breakfast 7-8, watched 1917, work 9-5, dinner 6-7, TV 7-10, bed at 10 for the night`, it also moves the work to 21:00–04:00.
- **Should "for 400m" be a length?** `swam at 8 for 400m` runs until 14:40, and isn't listed.
- **Should "morning" settle a time, as "evening" does?** In `work 9-5, dinner 6-7, this morning I ran 8-9`, the run is at 20:00, and isn't listed.
- **Should a title need more than a lack of codes?** A pasted diary whose first line is `Woke up` or `Juggled` takes that as its name, and loses the entry.

README.md's open question, on a small hole that's a gap over the limit, is still open.

## 2027-01-09, a second look at the same code (f187e55)

I looked where the first review didn't: other day starts, entries past the day's end, how sentences are linked, spreadsheets with more columns, opened files, two tabs and damaged storage. That took about 200 more diaries and 35 pasted layouts. For the samples, the four exports agree with each other and add up at every day start. Damaged work is kept in storage, and nothing panicked. With 418 activities and 1,000 diaries, the report takes 6 s and its download 10 s.

### Bugs, worst first

These are numbered on from the first review's. Each was seen on the released page in Chromium, with the starter's codes and first settings unless it says otherwise. "In the day" means between `Up at 7, breakfast 7:30-8, ` and `, bed at 10 for the night`. "No warning" is as above.

8. **What starts after the day's end is put back into the day.**
   - Input: set "Days start at" to 00:00, and write `Slept 11 to 7, breakfast 7:30-8, work 9-5, dinner 6-7, TV 7-11, bed at midnight for the night`.
   - Right: Sleep 00:00–07:00 and no more. The bedtime comes after the TV, so it's outside the diary day.
   - Got: Sleep for all 24 hours, as main in every gap and as secondary to everything else, with no warning. Ending with `bed at 12:30, up at 7` gives sleep from 12:30 to 19:00. At that setting, this is any respondent who goes to bed at midnight or later.
   - It happens with the first settings too. `Up at 7, breakfast 7:30-8, work 9-5, dinner 6-7, pub 7-2, bed at 4am for the night` is also 24 hours of sleep, with no warning. With `bed at 5`, the sleep starts at 17:00.

9. **"After work, I …" adds work that nobody did.**
   - Input, in the day: `work 9-5. After work, I went to the gym until 8. Dinner 8-9, TV 9-10`
   - Right: Paid work until 17:00 and Exercise 17:00–20:00, as without the comma. README.md says that such an opening doesn't count.
   - Got: Paid work until 18:30, then Exercise, with no warning.
   - After `work 9-5, dinner 6-7.`, the sentence `Before bed, I read until 10` gives Sleep 19:00–20:30. `When I finished dinner I watched TV until 10` gives Eating until 22:00, and no TV. Neither gets a warning.

10. **"At the same time" is put at another time.**
    - Input, in the day: `cooked 8-9 and minded the baby at the same time, work 12-6, TV 6-10`
    - Right: Childcare as secondary 08:00–09:00, as when a full stop comes before "work". Keeping such activities apart is the point of SPEC.md.
    - Got: Childcare as secondary to the work, 12:00–18:00, and none with the cooking. "And had the radio on in the background" moves the same way.
    - `cooked 8-9 and at the same time minded the baby` gives Childcare as the main activity 09:00–12:00. `cooked 8-9. While cooking I listened to the radio.` gives Radio & music 09:00–12:00, with three more hours of Cooking as secondary. None gets a warning.

11. **The time at which something ended is taken for its start.**
    - Input: each of these, in the day.
    - Right: as below, or else a place on the list. None gets a warning.

    | Entries | Right | Got |
    |-|-|-|
    | `work 9-5, got home from work at 6, dinner 7-8, TV 8-10` | Travel 17:00–18:00, as with "got home at 6" | Paid work 18:00–19:00, and no Travel |
    | `work at 9, but finished work at 12, lunch 2-3, TV 3-10` | Paid work until 12:00, as without "but" | Paid work until 14:00. So it is with "stopped work at 12" and "work finished at 12" |
    | `worked until lunch at 12, gym 2-3, TV 3-10` | Paid work 08:00–12:00 | Paid work 12:00–14:00, and no Eating |
    | `laundry before 9am, work 11-5, TV 5-10` | Housework that ends by 09:00 | Housework 09:00–11:00 |

12. **A leading zero makes a time a.m., though the diary isn't on the 24-hour clock.**
    - Input, in the day: `work 09:00-05:00, dinner 6-7, TV 7-10`
    - Right: Paid work 09:00–17:00, as with `9:00-5:00`. README.md says that a time with no am or pm goes by the story's order, unless all are written like `09:00` and one is 13:00 or later.
    - Got: Paid work from 09:00 to 04:00, with the TV and the night's sleep as secondary, and no warning. With every time written that way, dinner is at six in the morning and bed at ten in the morning.

13. **What a respondent says they didn't do is coded as done.**
    - Input: `Up at 7, no breakfast, work 9-5, TV 5-10, bed at 10 for the night`
    - Right: no Eating, or else a place on the list.
    - Got: Eating 07:00–09:00, with no warning. In the day, `didn't start work until 11, lunch 1-2, work 2-6, TV 6-10` gives Paid work 08:00–11:00 and none from 11:00, again with no warning.

14. **An activity that follows "finished … and" is lost.**
    - Input, in the day: `work 9-5, dinner at 6, at 7 finished dinner and watched TV`
    - Right: TV & screens 19:00–22:00, as with "finished dinner at 7 and watched TV".
    - Got: 19:00–22:00 unknown, no TV even as secondary, and no warning.

15. **A spreadsheet's cells run together.**
    - Input: paste `Ana⇥breakfast at 7⇥shower⇥bus at 8⇥work 9-12`.
    - Right: Eating 07:00–07:30, Washing & dressing 07:30–08:00 and Travel 08:00–09:00, as with commas between the entries.
    - Got: Eating 07:00–08:00, Washing & dressing 08:00–09:00 and no Travel. Only the empty rest of the day is listed.
    - A column of episode numbers moves a day by twelve hours. The rows `Ana⇥1⇥7:00⇥7:30⇥breakfast`, `Ana⇥2⇥7:30⇥8:00⇥bus` and `Ana⇥3⇥8:00⇥12:00⇥work` give breakfast at 19:00. The list says that "1" doesn't say what was done.

16. **A label under a `# Name` heading takes the diary from its respondent.**
    - Input: paste the three lines `# Ana`, `Day: Tuesday` and `up at 7, work 9-5`, and then the like for Bo.
    - Right: two diaries, Ana's and Bo's. README.md says that `Name:` begins none "in the middle of a day that began some other way".
    - Got: four. Ana's and Bo's are empty, and their days are both named "Day". README.md's own `Note: felt ill` splits a `# Ana` diary too, if a blank line comes before it. The preview shows both.

17. **A first night is put in the daytime, and the day moves by twelve hours.**
    - Input: `Slept 8:30 to 6, breakfast 6:30-7, work 7-3, TV 3-9, bed at 9 for the night`
    - Right: Sleep until 06:00 and Paid work 07:00–15:00, as with "Slept 9 to 6". README.md says that such a first entry is the night before.
    - Got: Sleep 08:30–18:00 and Paid work 19:00–03:00. Three things are listed, but not the sleep. Opening with `Lights out at 11, up at 7` or `Bed at 3, up at 9` does the same.

18. **"13.30 hrs" is a length of over thirteen hours.**
    - Input, in the day: `work 9-12, lunch 12-1, 13.30 hrs gym, TV 3-10`
    - Right: Exercise 13:30–15:00, as with "13:30 hrs". README.md gives `7.30` as a start.
    - Got: Exercise 13:00–02:20. The TV and the bedtime are listed, but not the gym. "09.30 hrs" is a length too.

### For the owner to decide

I tried each of these. README.md names the first two.

- **Should two entries with the same phrase be joined over any gap?** In the day, `drove to work at 8, drove home until 6, TV 6-10` is ten hours of Travel under a four-hour limit. It's exported as "stated", with no warning.
- **Should a blank line end a `Name:` diary?** `Ana: up at 7, work 9-5`, a blank line and `breakfast 8-9, TV 9-12` are one diary, with the second breakfast at 20:00 and no warning.
- **Should a second activity that isn't kept be listed?** These lose it with no warning: `cooked 8-9 as I listened to the radio`, and the uncoded half of `while minding the baby and juggling`. So does a spreadsheet's column of secondary activities, as in `Ana⇥7:00⇥8:00⇥cooking⇥radio`.
- **Should a break's length be the whole entry's?** `work from 9 with a 20 minute break, lunch 12-1` is 20 minutes of work, with no warning.
- **Should a range of nearly 24 hours be listed?** The slip `gym 10am-9:30am` is Exercise until 04:00, over the night's sleep, with no warning.
- **Should one line with no tab stop a paste from being a spreadsheet?** A title above 3,000 rows makes them one diary, as the preview shows. Adding it froze the page for 54 s, and so did reloading.
- **Should an activity's dialog overwrite another tab's change?** With Exercise open in one tab, a phrase that's added to it in another is lost when the first saves a new color.
- **Should every file that can't be read be named?** Of a UTF-16 file and a Latin-1 file opened together, both are left out, and only the last is named.
