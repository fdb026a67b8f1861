import ./address { Address }
import ./kinds { Kind }
import ./verdict { Request }

pub const shop = Address { scheme: "https", host: "shop.example", path: "/" }

pub fn request(kind: Kind, typed: Str) -> Request {
  Request { kind, site: shop, target: address.read_resource(typed, shop) }
}
