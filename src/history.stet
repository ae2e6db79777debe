// The reports that a shop's returns are estimated from.
import sql { Row }
import server/db { Tx }
import ./access { Deliveries }
import ./returns { History }

// A shop's history is its latest reports, so that an estimate follows a change in its trade.
const reports_in_history = 6

pub data Histories { by_shop: Map<Int, History>, together: History? }
data ShopHistory is Row { shop_id: Int, history: History }

pub fn read_histories(edit tx: Tx, deliveries: sql.Rows<Deliveries>) -> Histories {
  shops = tx.all<ShopHistory>("""
    select shop_id, sum(copies)::bigint as copies, sum(returned)::bigint as returned
    from (
      select shop_id, copies, returned,
        row_number() over (partition by shop_id order by issue desc) as age
      from {deliveries} where returned is not null) report
    where age <= {reports_in_history}
    group by shop_id
    """)
  if shops.is_empty() { return Histories { by_shop: Map(), together: none } }

  Histories {
    by_shop: Map.of(shops, shop => (shop.shop_id, shop.history)),
    together: History {
      copies: shops.sum(shop => shop.history.copies),
      returned: shops.sum(shop => shop.history.returned),
    },
  }
}
