// Offers for the tests to share.
import ./offer { LoadWeight, Loads, Moisture, Offer, Price, Share }

pub fn sample(
  loads: Loads,
  price: Price,
  tonnes: LoadWeight = 20,
  moisture: Moisture = 0,
  strong: Share = 50,
  contamination: Share = 0,
  contracted: Loads = 0,
  min_order: Loads = 0,
) -> Offer {
  Offer {
    seller: "Ames",
    grade: "OCC",
    loads,
    tonnes_per_load: tonnes,
    price_per_load: price,
    moisture,
    strong_fiber: strong,
    contamination,
    contracted,
    min_order,
  }
}
