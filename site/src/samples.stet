// Made-up diaries, which show the different ways that people write.
import ./diary { Account }

pub const samples: List<Account> = [
  sample(
    "Amara, Tuesday",
    """
      Up at seven, cooked while minding the baby, then bus to work.
      Worked 8:44 to 5:15, lunch 12:33-1:08, phoned Mum at 3:02 for 7 minutes.
      Walked home, then made dinner at 5:52 with the radio on. Ate at quarter to seven.
      Bathed the baby at 7:25. Pottered about at 8, then TV at 8:47 while knitting.
      Bed at half past ten for the night.
      """,
  ),
  sample(
    "Ben, Tuesday",
    """
      23:15-06:35 asleep
      06:35 shower
      06:52 breakfast, reading the paper at the same time
      07:24 drove to the depot
      08:00-16:30 work
      12:00-12:25 sandwich
      16:30 drove home while listening to a podcast
      17:18 walked the dog
      18:05 dinner
      18:45 washed up
      19:12-21:40 pub with friends
      21:40 TV
      23:05-06:30 sleep
      """,
  ),
  sample(
    "Carmen, Tuesday",
    """
      Woke at 6. Had coffee at twenty past six, then weeded the allotment from 7:15 until 9:40.
      Market at ten for an hour and a half. Made lunch, ate at 12:25.
      Nap 1:15-2.
      Looked after the kids from 6:30pm to 9 while watching a film. Read for 45 minutes.
      Brushed my teeth. Bed at 10, up at 6.
      """,
  ),
  sample(
    "Dev, Tuesday",
    """
      slept until 7:55, showered for 12 min, cycled to campus
      lectures 9-12:50, lunch with friends, library at 1:45 for 3 hours while listening to music
      football 5:30-7, takeaway at 7:35, gaming 8:15 till 11:30
      did my essay till 1:10am, slept 1:25 to 8
      """,
  ),
  sample(
    "Eleni, Tuesday",
    """
      Night shift 22:00 to 06:15, tea at 4:30 for 25 minutes.
      Train home, breakfast at 7:10.
      Slept 7:45 to 2:30. Laundry at 2:50, school run at 3:20, helped with homework at 3:55.
      Cooked at 5:30 while chatting to my sister. Dinner 6:15-6:50, then pottered.
      Got ready at 8:35, train at 9:10, work 10pm to 6am.
      """,
  ),
  sample(
    "Farid, Tuesday",
    """
      Got up at half six. Breakfast at seven, then helped Dad until 8:20.
      Worked from home 8:30 to 4:45 while minding the kids from 3:15 to 4:45.
      Lunch at 1 for 25 mins. Ran 5-5:38, showered, cooked at 6.
      Supper at 6:55, dishes at 7:25, choir practice 7:45 to 9:20, television.
      Asleep by 11:20 for the night.
      """,
  ),
]

fn sample(name: Str, text: Str) -> Account { Account { name, text } }
