-- A transaction's changes to each product's stock have to cancel out. The setting stock.gaps has
-- those that don't yet. It's the transaction's own, so tills never wait for each other over it.
-- This is a migration, so don't edit it.
create function stock_gaps() returns jsonb language sql as $$
  select coalesce(nullif(current_setting('stock.gaps', true), '')::jsonb, jsonb_build_object()) $$;

create function count_stock() returns trigger language plpgsql as $$
declare
  product text;
  gap bigint;
  gaps jsonb := stock_gaps();
begin
  if tg_table_name = 'arrival' then
    select new.product_id, new.quantity into product, gap;
  elsif tg_table_name = 'breakage' then
    select new.product_id, -1 into product, gap;
  elsif tg_table_name = 'product' then
    select new.id, coalesce(old.spare, 0) - new.spare into product, gap;
  else
    select product_id, case when new.state in ('held', 'delivered') then -1 else 1 end
      into product, gap from item where id = new.item_id;
  end if;

  gap := gap + coalesce((gaps ->> product)::bigint, 0);
  gaps := case when gap = 0 then gaps - product else gaps || jsonb_build_object(product, gap) end;
  perform set_config('stock.gaps', gaps::text, true);
  return null;
end $$;

-- A rule refuses any row of this table, so a gap at the commit fails as other broken rules do.
create table stock_gap (product_id bigint not null);

create function check_stock() returns trigger language plpgsql as $$
begin
  if stock_gaps() <> jsonb_build_object() then
    insert into stock_gap select jsonb_object_keys(stock_gaps())::bigint;
  end if;
  return null;
end $$;

create trigger count_stock after insert on arrival for each row execute function count_stock();
create constraint trigger check_stock after insert on arrival
  initially deferred for each row execute function check_stock();

create trigger count_stock after insert on breakage for each row execute function count_stock();
create constraint trigger check_stock after insert on breakage
  initially deferred for each row execute function check_stock();

create trigger count_stock after insert or update on product
  for each row execute function count_stock();
create constraint trigger check_stock after insert or update on product
  initially deferred for each row execute function check_stock();

create trigger count_stock after update on piece for each row
  when ((old.state in ('held', 'delivered')) <> (new.state in ('held', 'delivered')))
  execute function count_stock();
create constraint trigger check_stock after update on piece initially deferred for each row
  when ((old.state in ('held', 'delivered')) <> (new.state in ('held', 'delivered')))
  execute function check_stock()
