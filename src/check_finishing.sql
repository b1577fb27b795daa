-- Checks a finishing once, at the commit that records it. A rule that read these tables would have
-- every purchase, arrival and shipment take turns. This relies on transactions being serializable.
-- This is a migration, so don't edit it.

-- Rules refuse each row of this table, so a fault fails as other broken rules do.
create table finishing_fault (adds_up boolean, leaves_no_debt boolean, leaves_whole_sets boolean);

create function check_finishing() returns trigger language plpgsql as $$
declare
  cost numeric;
  traded numeric;
  credit numeric;
  named bigint[];
begin
  select sum(price_cents) filter (where gift_id in (select id from gift where finishing_id = new.id)),
    coalesce(sum(price_cents) filter (where traded_in = new.id), 0),
    coalesce(sum(price_cents) filter (where state in ('exchanged', 'refunded')), 0)
      - coalesce(sum(price_cents) filter (where exchanged_from is not null or gift_id in (
        select id from gift where registry_id = new.registry_id and finishing_id is not null)), 0)
      + (select coalesce(sum(amount_cents), 0) from payment where registry_id = new.registry_id),
    array_agg(distinct item_id) filter (where traded_in = new.id)
      || array(select item_id from gift where finishing_id = new.id)
  into cost, traded, credit, named
  from piece where registry_id = new.registry_id;

  insert into finishing_fault
  select * from (
    select new.net_cents = cost - traded as adds_up, credit >= 0 as leaves_no_debt, not exists (
      select 1 from item where id = any(named) and 0 <> (
        select count(*) from piece
        where item_id = item.id and state in ('on_order', 'held', 'delivered')) % set_size
      ) as leaves_whole_sets) checked
  where (adds_up and leaves_no_debt and leaves_whole_sets) is not true;
  return null;
end $$;

create constraint trigger check_finishing after insert on finishing
  initially deferred for each row execute function check_finishing()
