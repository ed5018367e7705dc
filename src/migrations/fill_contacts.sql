-- A migration, so never edit it. This gives the lists that were saved without contacts the ones that
-- exposures.stet would have, so that they stay current. A case that lacks a report gets them from its
-- next trace, since the stays may no longer be those that its chains went through.
--
-- Statistics may be missing, or take every case for a small one. So the settings and the inner limit
-- leave one plan: from a listing to its place's stays, and from each of those to its animal.
do $$ begin
  set local enable_seqscan = off;
  set local jit = off;

  update listing set (contact_at, contact_place_id) = (
    select exposed_at, exposed_place_id
    from stay, lateral (
      select * from traced_animal where case_id = listing.case_id and tag = stay.tag limit 1) as animal
    where stay.place_id = listing.place_id and exposed_from between starts_at and ends_at
      and exposed_at <= exposed_from and exposed_place_id <> listing.place_id
    order by exposed_at, animal.tag limit 1)
  where contact_at is null and case_id in (
    select id from trace_case where closed_at is null and traced_edition = (select number from edition));
end $$
