// The trails and the profiles that are offered for them. Nothing gets in that would leave a trail
// with two answers.
import random { Rng }
import ./misreading { Fold, Misreading, is_landform, is_misread, stays_near }
import ./profile { Profile, ups_and_downs }
import ./trail { Trail }

// A profile on the sheet. `trail` is the position of the trail that it was made from, and it's a
// decoy if it has a mistake.
pub data Choice { profile: Profile, trail: Size, mistake: Misreading? }

pub type Lineup {
  pub readonly has_heights: Bool,  // whether the reader will see how high each profile lies
  pub readonly trails: List<Trail> = [],
  pub readonly choices: List<Choice> = [],
}
  // Each trail matches exactly one profile.
  claim every trail in @trails { @choices.count(choice => matches(trail, choice)) == 1 }
  // No two profiles cross the same contours.
  claim every choice in @choices {
    @choices.count(other => other.profile.levels == choice.profile.levels) == 1
  }
  // With no heights, each trail matches exactly one profile by its ups and downs alone.
  claim @has_heights or every trail in @trails {
    @choices.count(choice => matches_in_shape(trail, choice)) == 1
  }
  // With no heights, no two profiles cross the same contours once one is raised or lowered.
  claim @has_heights or every choice in @choices {
    @choices.count(
      other => ups_and_downs(other.profile.levels) == ups_and_downs(choice.profile.levels)
    ) == 1
  }
  // A profile only matches a trail if it's the true one, made from that trail.
  claim every choice in @choices {
    every i in 0..@trails.size {
      if matches(@trails[i], choice) {
        choice.trail == i and choice.mistake is none and choice.profile == @trails[i].profile
      }
    }
  }
  // A decoy is the mistake that the key names, made on the trail that the key names.
  claim every choice in @choices {
    choice.trail < @trails.size and is_made_from(@trails[choice.trail].profile, choice)
  }
  // A decoy has as many tops and dips as the true profile that it was made from.
  claim every choice in @choices {
    choice.trail < @trails.size
      and (choice.mistake is none or choice.profile.looks_like(@trails[choice.trail].profile))
  }
  // No inverted decoy is more than 100 m from its true walk.
  claim every choice in @choices {
    choice.trail < @trails.size
      and if choice.mistake is some(mistake) {
        stays_near(@trails[choice.trail].profile.heights, mistake, choice.profile.heights)
      }
  }

pub fn Lineup.new(has_heights: Bool) -> Lineup { Lineup { has_heights } }

// The contours that cross the trail on the map are the ones that the profile crosses, in order.
pub spec fn matches(trail: Trail, choice: Choice) -> Bool {
  trail.crossings.map(crossing => crossing.level) == choice.profile.levels
}

// The profile would match the trail if it were raised or lowered.
pub spec fn matches_in_shape(trail: Trail, choice: Choice) -> Bool {
  ups_and_downs(trail.crossings.map(crossing => crossing.level))
    == ups_and_downs(choice.profile.levels)
}

// This decoy of the trail has a landform inverted, isn't reversed, and has the same first and last
// crossing as the trail has on the map.
pub spec fn is_same_ended_decoy(trails: [Trail], trail: Int, choice: Choice) -> Bool {
  0 <= trail < trails.size
    and choice.trail == trail
    and choice.mistake is some(mistake)
    and mistake.inverted is not none
    and not mistake.is_reversed
    and choice.profile.levels.first() == trails[trail].crossings.first()?.level
    and choice.profile.levels.last() == trails[trail].crossings.last()?.level
}

pub spec fn is_made_from(truth: Profile, choice: Choice) -> Bool {
  mistake = choice.mistake else return choice.profile == truth
  is_misread(truth.heights, mistake, choice.profile.heights)
    and if mistake.inverted is some(fold) {
      is_landform(truth.heights, fold)
    } else {
      mistake.is_reversed
    }
}

// Whether a reader could tell this profile from all of those here by its crossings alone.
pub fn Lineup.can_tell_apart(self, profile: Profile) -> Bool {
  if @has_heights {
    @choices.all(choice => choice.profile.levels != profile.levels)
  } else {
    @choices.all(choice => not choice.profile.has_shape_of(profile))
  }
}

// Adds a trail and its true profile, or returns false if that could be taken for another.
pub fn Lineup.add_trail(edit self, take trail: Trail) -> Bool {
  claim result == every choice in old @choices {
    not (if @has_heights {
      matches(old trail, choice)
    } else {
      matches_in_shape(old trail, choice)
    })
  }

  claim identical(@trails, if result { old @trails + [old trail] } else { old @trails })

  if not @can_tell_apart(trail.profile) { return false }
  @choices.push(Choice { profile: trail.profile, trail: @trails.size, mistake: none })
  @trails.push(trail)
  true
}

// Adds a false profile. It's discarded, and this returns false, if the map couldn't rule it out, or
// if its shape could without the map.
pub fn Lineup.add_decoy(edit self, trail: Size, mistake: Misreading) -> Bool {
  require trail < @trails.size
  proved require if mistake.inverted is some(fold) {
    is_landform(@trails[trail].profile.heights, fold)
  }

  claim identical(@trails, old @trails)
  claim @choices.size == old @choices.size + if result { 1 } else { 0 }

  profile = misreading.decoy(@trails[trail].profile, mistake) else return false
  if not @can_tell_apart(profile) or not profile.looks_like(@trails[trail].profile) { return false }
  @choices.push(Choice { profile, trail, mistake })
  true
}

pub fn Lineup.shuffle(edit self, edit rng: Rng) { rng.shuffle(edit @choices) }

// Returns the position of the trail's true profile.
pub fn Lineup.answer(self, trail: Size) -> Size {
  require trail < @trails.size

  claim never panics
  claim result < @choices.size and matches(@trails[trail], @choices[result])
  claim @choices[result].profile == @trails[trail].profile

  @choices.find_where(choice => choice.profile.levels == @trails[trail].profile.levels)
    else panic("every trail has its profile")
}

// Whether each trail has a decoy that's inverted, isn't reversed, and begins and ends as it does.
pub fn Lineup.has_same_ended_decoys(self) -> Bool {
  claim if result {
    every trail in 0..@trails.size {
      any choice in @choices { is_same_ended_decoy(@trails, trail, choice) }
    }
  }

  for index, trail in @trails {
    has_one = @choices.any(choice => {
      choice.trail == index
        and choice.mistake is some(mistake)
        and mistake.inverted is not none
        and not mistake.is_reversed
        and choice.profile.has_ends_of(trail.profile)
    })

    if not has_one { return false }
  }

  true
}

// Returns the stretch of the trail that its decoys invert. If two do, they share it.
pub fn Lineup.inverted_fold(self, trail: Size) -> Fold? {
  for choice in @choices {
    if choice.trail == trail and choice.mistake?.inverted is some(fold) { return fold }
  }

  none
}

// Profiles are lettered from A.
pub fn letter(choice: Size) -> Char {
  require choice < 26

  Char(u8(Int('A') + choice))
}
