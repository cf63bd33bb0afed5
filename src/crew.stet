// The three places on an opening, and who holds them.
import ../share/terms { Place }

// Each place has its holder's account id, or none while it's empty.
pub data Crew { cutter: Text? = none, recorder: Text? = none, witness: Text? = none }
  where (cutter is none or (cutter != recorder and cutter != witness))
    and (recorder is none or recorder != witness)

pub fn Crew.holder(self, place: Place) -> Text? {
  match place {
    :cutter => @cutter
    :recorder => @recorder
    :witness => @witness
  }
}

pub fn Crew.place_of(self, person_id: Str) -> Place? {
  claim every place: Place { (result == place) == (@holder(place) == person_id) }

  if @cutter == person_id { return :cutter }
  if @recorder == person_id { return :recorder }
  if @witness == person_id { :witness } else { none }
}

pub fn Crew.is_full(self) -> Bool {
  @cutter is not none and @recorder is not none and @witness is not none
}

pub fn Crew.without(self, person_id: Str) -> Crew {
  // Their place is empty, and the others are as they were.
  claim every place: Place {
    if @holder(place) == person_id {
      result.holder(place) is none
    } else {
      result.holder(place) == @holder(place)
    }
  }

  match @place_of(person_id) {
    some(:cutter) => Crew { ..self, cutter: none }
    some(:recorder) => Crew { ..self, recorder: none }
    some(:witness) => Crew { ..self, witness: none }
    none => self
  }
}

// Someone who holds another place leaves it in the same step, so they're never without one.
pub fn Crew.with_holder(self, place: Place, person_id: Str) -> Crew {
  claim result.holder(place) == person_id

  others = @without(person_id)
  match place {
    :cutter => Crew { ..others, cutter: Text(person_id) }
    :recorder => Crew { ..others, recorder: Text(person_id) }
    :witness => Crew { ..others, witness: Text(person_id) }
  }
}
