// Who may have a shift on a night that someone asked to have off.
part of duty

// Whether this person asked for the night off, and it hasn't been given up.
pub fn Night.keeps_night_off(self, carer: Size) -> Bool {
  @family.people.get(carer) is some(person)
    and person.nights_off.has(@day)
    and not @parents_giving_up.has(carer)
}

// Whether anyone is home at this minute who doesn't keep the night off.
pub fn Night.has_someone_free(self, minute: Minute) -> Bool {
  any carer, person in @family.people {
    not @keeps_night_off(carer) and person.is_home(@day, minute)
  }
}

// Someone who keeps the night off may be on duty only while everyone who is home keeps it too.
pub fn Night.respects_nights_off(self, shift: Shift) -> Bool {
  not @keeps_night_off(shift.carer)
    or every minute in shift.span.start..shift.span.end { not @has_someone_free(minute) }
}

// Each of these three is the rule of that name in safety.stet, with the nights off respected too.

pub spec fn Night.is_safe_shift_with_nights_off(self, shift: Shift) -> Bool {
  safety.is_safe_shift(@family, @day, shift) and @respects_nights_off(shift)
}

pub spec fn Night.is_covered_with_nights_off(self, rota: Rota) -> Bool {
  safety.is_covered(@family, @day, rota)
    and every shift in rota.shifts { @respects_nights_off(shift) }
}

pub spec fn Night.is_safe_with_nights_off(self, rota: Rota, bottles: Int) -> Bool {
  safety.is_safe(@family, @day, rota, bottles)
    and every shift in rota.shifts { @respects_nights_off(shift) }
}
