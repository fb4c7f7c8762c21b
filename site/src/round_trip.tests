// Writes out drawn sales and offers as a spreadsheet might, and reads them back.
import random
import ./days
import ./offers { Offer }
import ./pasted_offers
import ./pasted_sales
import ./products { Product, Reading }

const names: [Str] = ["Beans", "Pods", "Soap"]

// Its thirty days always include one that shows the order of day and month.
fn drawn_product(name: Str, first: days.Day, edit rng: random.Rng) -> Product {
  readings = List.filled_by(30, _ => {
    units = rng.below([2, 5_000][rng.below(2)])
    [Reading.missing, Reading.out_of_stock(units), Reading.sold(units)][rng.below(3)]
  })

  Product { name, shelf: "Aisle {rng.below(2)}", first, readings }
}

fn cells_of(reading: Reading) -> Text {
  match reading {
    :sold(units) => "{units},yes"
    :out_of_stock(units) => "{units},no"
    :missing => ","
  }
}

test "every reading, shortage and offer in a paste gets into the study" (seed: u32) {
  var rng = random.new(seed)
  separator = [",", ";", "\t"][rng.below(3)]
  pattern = ["%F", "%-d/%-m/%Y", "%m/%d/%Y", "%d.%m.%Y 00:00"][rng.below(4)]
  start = rng.below(30_000)
  products = names.map(name => drawn_product(name, start, edit rng))

  var rows = List<Text>()
  for it in products {
    for i, reading in it.readings {
      rows.push("{days.format(start + i, pattern)},{it.name},{it.shelf},{cells_of(reading)}")
    }
  }

  rng.shuffle(edit rows)
  rows.insert(0, "date,product,shelf,units,in stock")
  sales = pasted_sales.read(rows.join("\r\n").replace(",", separator))
  expect sales.products.sorted_by(it => it.name[..]) == products

  var offers = List<Offer>(), text = "offer,product,start,end,aftermath"
  for id in 1..=rng.below(6) {
    (first, product, aftermath) = (start + rng.below(40), products[rng.below(3)], rng.below(85))
    last = first + rng.below(20)
    offers.push(Offer {
      id,
      name: "Deal {id}",
      shelf: product.shelf,
      products: [product.name],
      first,
      last,
      aftermath,
    })

    dates = "{days.format(first, pattern)},{days.format(last, pattern)}"
    text.add("\nDeal {id},{product.name},{dates},{aftermath}")
  }

  expect pasted_offers.read(text.replace(",", separator), sales).offers == offers
}
