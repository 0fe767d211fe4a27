// The codebook that a new project starts with. Its codes are loosely in the style of time-use
// surveys, and aren't any official scheme. Short things that interrupt others come first.
import ./codebook { Activity, Code, Codebook }
import ./colors { Color }

pub fn starter_codebook() -> Codebook {
  var codebook = Codebook()
  for activity in activities { codebook.save(activity) }
  codebook
}

fn activity(code: Code, name: Str, color: Color, phrases: Str) -> Activity {
  Activity {
    code,
    name,
    color,
    phrases: phrases.replace("\n", " ").split_text(", ").map(phrase => "{phrase}"),
  }
}

const activities: List<Activity> = [
  activity("120", "Eating", :orange, """
    ate, eat, breakfast, lunch, dinner, supper, tea, snack, brunch, meal, coffee, sandwich,
    takeaway
    """),
  activity("130", "Washing & dressing", :mint, """
    got up, get up, shower, bath, wash, dress, got ready, get ready, brush teeth, shave,
    makeup
    """),
  activity("900", "Travel", :yellow, """
    bus, train, tram, tube, metro, subway, taxi, car, drive, drove, commute, travel, cycle,
    bike, rode, walk to, walk home, walk back, went home, came home, head home, left,
    set off, school run, drop, pick up
    """),
  activity("310", "Cooking", :red, """
    cook, bake, made breakfast, made lunch, made dinner, made supper, made tea,
    make breakfast, make lunch, make dinner, prepare food, prepare dinner, pack lunch
    """),
  activity("380", "Childcare", :pink, """
    baby, kids, children, toddler, childcare, nappy, diaper, read to, bedtime story,
    play with, bath baby, bath kids, dress kids, help with homework
    """),
  activity("390", "Caring for adults", :berry, """
    care for, look after mum, look after dad, help mum, help dad, medication
    """),
  activity("210", "Paid work", :blue, """
    work, job, office, shift, meeting, email, overtime, client
    """),
  activity("220", "Study", :sky, """
    study, school, class, lecture, seminar, homework, essay, revise, revision, library
    """),
  activity("320", "Housework", :brown, """
    housework, chores, clean, tidy, laundry, iron, hoover, vacuum, dishes, wash up,
    did washing, wash car
    """),
  activity("360", "Shopping & errands", :peach, """
    shop, groceries, supermarket, market, errand, bank, post office, pharmacy
    """),
  activity("340", "Garden & pets", :lime, """
    garden, allotment, weed, mow, dog, cat, walk the dog
    """),
  activity("610", "Exercise", :forest, """
    exercise, gym, run, ran, jog, swim, swam, yoga, walk, football, tennis, work out, workout
    """),
  activity("510", "Social life", :teal, """
    friend, chat, talk, phone, call, rang, visit, pub, party, meet friends, neighbour,
    neighbor, church
    """),
  activity("810", "Reading & hobbies", :sand, """
    read, book, paper, newspaper, crossword, knit, paint, piano, guitar, game
    """),
  activity("820", "TV & screens", :violet, """
    tv, television, telly, watch, film, movie, netflix, youtube, scroll, social media
    """),
  activity("830", "Radio & music", :lilac, """
    radio, music, podcast, listen, audiobook
    """),
  activity("530", "Resting", :slate, """
    rest, relax, sat down, break, lay down, did nothing
    """),
  activity("110", "Sleep", :midnight, """
    sleep, slept, asleep, bed, nap, doze, lights out, lie in
    """),
]
