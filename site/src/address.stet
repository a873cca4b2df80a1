// The page's address, which names a ceremony or a tour so that it can be sent to a friend.
import router
import ./occasion { Occasion }
import ./programme { Number, Programme }

pub fn linked_programme() -> Programme? {
  occasion = try Occasion.from_name(try router.query("occasion"))
  Programme(occasion, try number_in("no"))
}

// An address that names a ceremony means that, whatever else is in it.
pub fn linked_tour() -> Number? {
  number = try number_in("tour")
  if linked_programme() is none { number } else { none }
}

fn number_in(parameter: Str) -> Number? { Number.of(try router.query(parameter)?.to_int()) }

pub fn link_to_programme(shown: Programme) {
  router.replace("?occasion={shown.occasion.name}&no={shown.number}")
}

pub fn link_to_tour(number: Number) { router.replace("?tour={number}") }
