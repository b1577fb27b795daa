-- Consent only outlasts a shipment that leaves some of the item ready. A rule that read the held
-- pieces would slow every purchase and arrival. This relies on transactions being serializable.
-- This is a migration, so don't edit it.

-- A rule refuses any row of this table, so a fault fails as other broken rules do.
create table consent_fault (item_id bigint not null);

-- Some held pieces are ready if they bring the set at home up to what the couple agreed to, which is
-- less than a whole set, or if the van went from the deadline.
create function check_kept_consent() returns trigger language plpgsql as $$
declare
  held bigint := (select count(*) from piece where item_id = new.id and state = 'held');
  is_due boolean := (
    select delivery.day >= registry.deadline_on
    from registry join delivery on delivery.registry_id = registry.id
    where registry.id = new.registry_id and delivery.status = 'shipped'
    order by shipment_number desc nulls last limit 1);
begin
  if (held > 0 and (new.delivered_count % new.set_size + held >= new.consent or is_due)) is not true then
    insert into consent_fault values (new.id);
  end if;
  return null;
end $$;

create constraint trigger check_kept_consent after update on item initially deferred for each row
  when (new.consent is not null and new.delivered_count <> old.delivered_count)
  execute function check_kept_consent()
