# Reviews

## 2027-01-08, at 2e5f997

All of this was tried on the built page, in Chromium. The site is `https://shop.example`.

- About 80 pastes of headers, JSON, HTML and configs, and pastes of up to 7 MB.
- 416 verdicts beside Chromium's own, on odd addresses and on generated schemes, ports and
  redirects. The few differences were on odd input, such as port 65979, or on mixed content.
- Chromium's own console messages, mended and then served to it again.
- Wildcards at their edges, and 120 generated mends with them on, each pasted back and also made in
  the reverse order. 46 tidy copies were pasted back too. No bug was found in any of these.
- Reload, Clear, Undo, links and Use these policies, and 11,500 random texts. Nothing panicked.

### Bugs, worst first

1. **A blocked style attribute is taken for a style element, so its mend doesn't allow it.**
   - Input: the policy `style-src-elem 'self'; style-src-attr 'unsafe-hashes'`, with Chromium's
     message for `<p style="color: blue">`, ticked:

         Applying inline style violates the following Content Security Policy directive 'style-src-attr 'unsafe-hashes''. Either the 'unsafe-inline' keyword, a hash ('sha256-9PK+x51HIBJTF8W3h1GfrMo58ngBW77+9GoJi1XM6sw='), or a nonce ('nonce-...') is required to enable inline execution. The action has been blocked.

   - Right: a row for Style attributes, since the message names `style-src-attr`. README.md says
     that a mended policy allows every ticked row.
   - Seen: a row for Inline styles. The hash is added to `style-src-elem`, with no note, and Chromium
     still blocks the attribute under the mended policy. With `style-src 'self' 'unsafe-inline'` in
     place of the first directive, and another hash in the second, the row says "Already allowed".

2. **A bare policy loses its first directives if it has the header's name as a word.**
   - Input: `default-src 'self'; report-to content-security-policy; img-src 'none'`, and the script
     `https://evil.example/a.js`.
   - Right: three directives, and the script is blocked, as it is with `report-to csp`. An endpoint
     may have any name.
   - Seen: one directive, `img-src 'none'`, and "This script is allowed". There's no warning or
     skipped line, and a link has only that directive. Without the `img-src`, no policy is found.

3. **A meta tag that a browser ignores is said to be enforced.**
   - Input: this page, and the script `https://evil.example/a.js`:

         <!doctype html><html><head><div>x</div><meta http-equiv="Content-Security-Policy" content="default-src 'none'"></head><body></body></html>

   - Right: no policy. A stray `<div>` or a tracking `<img>` ends the head, so the tag is in the
     body, where README.md says that nothing gives a policy. Chromium says that it's "outside the
     document's <head>", and ignores it.
   - Seen: one policy, and "This script is blocked". The same goes for a tag inside `<noscript>`,
     which Chromium also ignores while scripts are on.

4. **An indented HAR file freezes the page for over a minute.**
   - Input: a HAR file indented by two spaces, as a browser saves it, in the policy box. Each entry
     has 20 request headers, 21 response headers and a body of 10 KB.
   - Right: a few seconds. The same 500 entries on one line take 1.6 s.
   - Seen: 100 entries (1.4 MB) take 4 s, 300 (4.1 MB) take 32 s, and 500 (6.9 MB) take 85 s. A
     reload with the 300 took 32 s again.

5. **After a large paste, a reload brings back older work with no warning.**
   - Input: type the policy `img-src https://old.example` and the site `https://old.example`. Paste a
     HAR file with a body of 6 MB over the policy, change the site, and reload.
   - Right: the new work, since README.md says that a tab keeps it over a reload. Failing that, a
     warning such as violations get.
   - Seen: no warning, and then the old policy and the old site.

6. **Two policy headers in Chromium's JSON become one wrong policy.**
   - Input: `{"content-security-policy":"frame-ancestors 'self'\ndefault-src 'self'"}`, and the script
     `https://evil.example/a.js`. That's how the DevTools protocol's `Network.responseReceived` gave
     a page's two headers, joined by `\n`.
   - Right: two policies, and the script is blocked, as it was in Chromium.
   - Seen: the one directive `frame-ancestors 'self' default-src 'self'`, with a semicolon said to
     be missing, and "This script is allowed".

7. **Apache's `expr=` is read as part of the first directive's name.**
   - Input: `Header set Content-Security-Policy "expr=default-src 'self'; img-src *"`, and the script
     `https://evil.example/a.js`. The prefix is Apache's way to compute a value, such as a nonce.
   - Right: the script is blocked, since Apache doesn't send the prefix. Apache wasn't here to try.
   - Seen: `expr=default-src` is marked as unknown, and "This script is allowed".

### For the owner to decide

Each of these was seen and could hurt a user, though README.md names it or it looks deliberate.

- **Only a HAR file's last response counts,** and that's seldom the page's. With an advert's frame
  last, the page's `default-src 'self'` is skipped, and any script is said to be allowed.
- **Config lines that never apply together are enforced together, with no warning.** That goes for
  two nginx `location` blocks, and for a `Header setifempty` after a `Header set`.
- **A variable beside written directives gets no warning about variables.** In
  `add_header Content-Security-Policy "$base; img-src *";` it's only marked as an unknown directive,
  and any script is said to be allowed.
- **A response's body can change the answer.** A `Content-Security-Policy:` line in a text body is a
  second policy. In HTML with no `</body>`, a meta tag in the body counts, and a line that begins
  `HTTP/1.1 200` drops the real policy.
- **curl's progress meter can hide a status line** by running into it, and then a redirect's policy
  counts too.
- **A stray line joins the policy above it.** Below `Content-Security-Policy: script-src 'self'`,
  `% curl -I https://evil.example` allows that host's scripts. `Authorization Bearer abc.def.ghi`
  reads as three hosts, and goes into a link with no question.
- **A link has the site and the tested address as they were typed,** with any `user:password@` or
  `?token=…`, and with no question.
- **A wildcard can be wider than the service.** Three `github.io` hosts give `https://*.github.io`,
  with the usual note. And `admin.m.example:8443` keeps its own entry, yet widens
  `*.tile.m.example` to `*.m.example`.

## 2027-01-08, a second look, at 7243b52

The code is as it was above, so those bugs still stand. All of this was tried on the built page, in
Chromium 156. The site is `https://shop.example`. Neither nginx nor Apache was here, so what they'd
send is from my knowledge of them.

- About 45 ways to load something, such as embeds, modules, worklets and redirects. Chromium's own
  messages and reports were mended, and each mend was served to it again.
- 90 generated policies, each served to Chromium as written, as its tidy copy and as mended. No tidy
  copy changed what was blocked, and no mend blocked anything new.
- About 85 odd entries against 16 addresses, and 21 keywords and hashes, beside Chromium. Apart from
  bug 3, they differed only on Latin-1 escapes, a quote in an entry's query, and `data://*/`.
- About 110 more pastes, mostly configs, and about 50 typed addresses.
- Several Undos at once, damaged links, Back and Forward, the copy button for a mend, a phone's
  width, and 16 shapes of large paste, which each took under two seconds. No bug was found in these.

### Bugs, worst first

1. **An embedded PDF is said to be allowed, and Chromium blocks it. Its mend doesn't allow it either.**
   - Input: the policy `default-src 'self'; object-src https://docs.example`, and the object
     `https://docs.example/a.pdf`.
   - Right: blocked, or at least a warning. Chromium also holds an `<object>` or an `<embed>` to
     `frame-src` and its fallbacks, if it shows a PDF, an SVG or a page. It says "Framing
     'https://docs.example/' violates…", and only fetches the file once `frame-src` has the host too.
     A PNG needs only `object-src`.
   - Seen: "This object is allowed", with no word of frames there or in the row for Objects.
   - Under `default-src 'self'`, ticking Chromium's message for that `<embed>` gives
     `object-src 'self' https://docs.example; default-src 'self'`, with no note. Chromium still blocks
     the PDF, though README.md says that a mended policy allows every ticked row.

2. **A line's second policy header is lost, and isn't listed as skipped.**
   - Input: this line of a log, and the script `https://evil.example/a.js`:

         response {"content-security-policy-report-only":"img-src 'none'","content-security-policy":"default-src 'self'"}

   - Right: two policies, and the script is blocked, as it is without the first word. README.md says
     that JSON may begin partway through a line.
   - Seen: only the report-only policy, "This script is allowed", and no warning or skipped line.
     The same goes for nginx's `more_set_headers` with both headers, and for a Python dict of them.
   - Behind such a word, a policy in a `"request"` is also taken in place of the response's, and
     `\u0027self\u0027` isn't read as `'self'`.

3. **A signing key is called unreadable, so the rows for scripts are wrong both ways.**
   - Input: `script-src 'unsafe-inline' 'ed25519-JrQLj5P/89iXES9+vFgrIy29clF9CC/oPPsw3c5D0bs='`.
   - Right: inline scripts are blocked. Chromium takes the key for a hash, so it turns
     `'unsafe-inline'` off. With a key as the only entry, it ran a script that I had signed.
     README.md says that only two differences from Chromium remain, and this isn't one of them.
   - Seen: Inline scripts are "All allowed". With the key alone, Scripts are "All blocked", and the
     key "can't be read, so it allows nothing. There's no such keyword."

4. **nginx's line for adding nonces hides the policy below it.**
   - Input:

         sub_filter '<script' '<script nonce="$request_id"';
         add_header Content-Security-Policy "default-src 'self'";

   - Right: one policy. The first line only has part of a tag in quotes.
   - Seen: "There's no policy in that text", and both are listed as one skipped line. With a
     report-only header above them, `https://evil.example/a.js` is said to be allowed.

5. **Config lines that send nothing become an enforced policy.** Each was tried with the script `/a.js`.
   - Input: a `map` entry whose key is in quotes.

         map $uri $csp {
             "/admin" "default-src 'none'; script-src 'none'";
         }
         add_header Content-Security-Policy $csp;

   - Right: "The policy is in a variable", as with a bare `/admin`. README.md says that a `map` entry
     is skipped.
   - Seen: a policy with the directives `"/admin"`, `script-src` and `}`, and "This script is blocked".
   - Input: a wrapped Apache line that's commented out.

         #Header set Content-Security-Policy "default-src 'none'; \
             script-src 'none'; \
             img-src 'none'"
         Header set Content-Security-Policy "default-src 'self'"

   - Right: one policy, which allows the script. Apache joins the lines before it looks for a `#`.
   - Seen: two policies, and "This script is blocked by policy 1", with no warning.

6. **An escaped quote isn't read inside nginx's double quotes.**
   - Input: `add_header Content-Security-Policy "default-src \'self\'";`, and the script `/a.js`.
   - Right: allowed. nginx drops the backslash in either kind of quotes, as the page does in single ones.
   - Seen: `\'self\'` is marked as ignored, and "This script is blocked".

7. **An http address on a local network gets the wrong verdict.**
   - Input: `default-src https:`, and the image `http://printer.local/a`.
   - Right: blocked. Chromium doesn't upgrade a local address, and then the policy refuses it.
   - Seen: "This image is allowed". And under `default-src *`, a script or a connection at
     `http://192.168.1.10/a` is said to be mixed content that a browser won't load, though Chromium
     made the request.

### For the owner to decide

Each of these was seen and could hurt a user, though README.md names it or it looks deliberate.

- **A mend drops a config's variable from a new directive.** `default-src 'self' $cdn` gets
  `img-src 'self' https://c.example`, which is said to repeat what its fallback allowed. Put back in
  the config, that would block the images from `$cdn`.
- **`X-Frame-Options: DENY` in the same paste gets no mention.** With no `frame-ancestors`, the page
  says "This embedding page is allowed", and Chromium refuses to show it.
- **"Added by a running script" takes in `document.write`,** in the page's words. Chromium blocks such
  a script under `'strict-dynamic'`.
- **A form that's sent into a frame needs `frame-src` too.** Under `default-src 'self'`, no directive
  is said to limit form targets, and Chromium blocks one that's sent to another site, into a frame.
