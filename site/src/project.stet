// All that the page keeps, and the changes that can be made to it.
import json { Json }
import ./coding/codebook { Activity, Codebook }
import ./coding/starter { starter_codebook }
import ./diary { Account, Hour, Settings }
import ./rules/habits { GapLimit }
import ./samples { samples }

pub data Diary is Json { key id: Int, name: Text, text: Text }

pub fn Diary.title(self) -> Text {
  if @name.is_blank() { "Diary {@id}" } else { @name.trim() }
}

// A sample that has been edited is someone's work, and no longer counts as one.
pub fn Diary.is_sample(self) -> Bool { samples.has(Account { name: @name, text: @text }) }

pub data Project is Json {
  diaries: List<Diary> = [],
  codebook: Codebook,
  settings: Settings = Settings {},
  next_id: Int = 1,
}

pub spec fn Project.has_own_ids(self) -> Bool {
  @diaries.all_distinct(it => it.id) and every it in @diaries { it.id < @next_id }
}

pub fn sample_project() -> Project {
  claim result.has_own_ids()

  var project = Project { codebook: starter_codebook() }
  project.apply(:add(samples, false))
  project
}

pub type Change =
  | add(accounts: List<Account>, replaces_samples: Bool)
  | rename(id: Int, name: Text)
  | rewrite(id: Int, text: Text)
  | remove(id: Int)
  | remove_all
  | set_gap_limit(GapLimit)
  | set_stretching(Bool)
  | set_hole_closing(Bool)
  | set_start_hour(Hour)
  | save_activity(activity: Activity, replacing: Text?)
  | move_activity(code: Text, before: Text?)
  | remove_activity(code: Text)
  | map_phrase(phrase: Text, code: Text)
  | load_codebook(Codebook)
  | use_typical_timings

// Whether this carries on from the last change, as typing does, and so is undone along with it.
pub fn Change.continues(self, last: Change) -> Bool {
  match (self, last) {
    (:rename(id, _), :rename(last_id, _)) | (:rewrite(id, _), :rewrite(last_id, _)) => id == last_id
    (:set_gap_limit(_), :set_gap_limit(_)) => true
    else => false
  }
}

pub fn Project.apply(edit self, change: Change) {
  // The exports tell diaries apart by their ids, so no change may repeat one or reuse an old one.
  claim if (old self).has_own_ids() { @has_own_ids() and @next_id >= old @next_id }

  match change {
    :add(accounts, replaces_samples) => {
      if replaces_samples { @diaries.retain(it => not it.is_sample()) }
      for account in accounts { @add(account) }
    }
    :rename(id, name) => if edit @diary(id) is some(found) { found.name = name }
    :rewrite(id, text) => if edit @diary(id) is some(found) { found.text = text }
    :remove(id) => @diaries.retain(it => it.id != id)
    :remove_all => @diaries.clear()
    :set_gap_limit(minutes) => @settings.gap_limit = minutes
    :set_stretching(is_on) => @settings.stretches_ends = is_on
    :set_hole_closing(is_on) => @settings.closes_holes = is_on
    :set_start_hour(hour) => @settings.start_hour = hour
    :save_activity(activity, replacing) => _ = @codebook.save(activity, replacing)
    :move_activity(code, before) => @codebook.move(code, before)
    :remove_activity(code) => @codebook.remove(code)
    :map_phrase(phrase, code) => @codebook.map_phrase(phrase, code)
    :load_codebook(loaded) => @codebook = loaded
    :use_typical_timings => @codebook.use_typical_timings()
  }
}

pub fn Project.diary(self, id: Int) -> edit Diary? { @diaries.first_where(it => it.id == id) }

fn Project.add(edit self, account: Account) {
  @diaries.push(Diary { id: @next_id, name: account.name, text: account.text })
  @next_id += 1
}
