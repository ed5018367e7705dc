-- Gives the lists that were saved without contacts the ones that exposures.stet would have, so that
-- they stay current. A case that lacks a report gets them from its next trace, since the stays may
-- no longer be those that its chains went through.
update listing set contact_at = earliest.exposed_at, contact_place_id = earliest.exposed_place_id
from (
  select distinct on (listing.case_id, listing.place_id)
    listing.case_id, listing.place_id, exposed_at, exposed_place_id
  from trace_case
  join listing on listing.case_id = trace_case.id
  join stay on stay.place_id = listing.place_id and exposed_from between starts_at and ends_at
  join traced_animal on traced_animal.case_id = trace_case.id and traced_animal.tag = stay.tag
  where closed_at is null and traced_edition = (select number from edition)
    and exposed_at <= exposed_from and exposed_place_id <> listing.place_id
  order by listing.case_id, listing.place_id, exposed_at, traced_animal.tag) as earliest
where listing.case_id = earliest.case_id and listing.place_id = earliest.place_id
