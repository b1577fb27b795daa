-- A miscount takes one piece out of the stock, in the gaps that balance_stock.sql keeps.
-- This is a migration, so don't edit it.
create function count_miscount() returns trigger language plpgsql as $$
declare
  product text := new.product_id;
  gaps jsonb := stock_gaps();
  gap bigint := coalesce((gaps ->> product)::bigint, 0) - 1;
begin
  gaps := case when gap = 0 then gaps - product else gaps || jsonb_build_object(product, gap) end;
  perform set_config('stock.gaps', gaps::text, true);
  return null;
end $$;

create trigger count_stock after insert on miscount for each row execute function count_miscount();
create constraint trigger check_stock after insert on miscount
  initially deferred for each row execute function check_stock()
