// Policies to try the page with. The first is there on a first visit.
pub data Example { title: Text, site: Text, pasted: Text, address: Text }

pub const inherited = Example {
  title: "A policy that grew over the years",
  site: "https://shop.example",
  pasted: """
    default-src 'self';
    script-src 'self' *.cdn.example js.cdn.example https://pay.example/v3/ 'nonce-r4Nd0m' 'unsafe-inline';
    style-src 'self' 'unsafe-inline';
    img-src https: data: images.shop.example;
    child-src https://pay.example;
    object-src 'none';
    script-src https://stats.example
    """,
  address: "https://cdn.example/app.js",
}
