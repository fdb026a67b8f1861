# Reviews

## 2027-01-08, at 2e5f997

All of this was tried on the built page, in Chromium. The site is `https://shop.example`.

- About 80 pastes of headers, JSON, HTML and configs, and pastes of up to 7 MB.
- 416 verdicts beside Chromium's own, on odd addresses and on generated schemes, ports and
  redirects. The few differences were on odd input, such as port 65979, or on mixed content.
- Chromium's own console messages, mended and then served to it again.
- Wildcards at their edges, and 120 generated mends with them on, each pasted back and also made in
  the reverse order. 46 tidy copies were pasted back too. No bug was found in any of these.
- Reload, Clear, Undo, links and Use these policies, and 11,500 random texts. Nothing panicked.

### Bugs, worst first

1. **A blocked style attribute is taken for a style element, so its mend doesn't allow it.**
   - Input: the policy `style-src-elem 'self'; style-src-attr 'unsafe-hashes'`, with Chromium's
     message for `<p style="color: blue">`, ticked:

         Applying inline style violates the following Content Security Policy directive 'style-src-attr 'unsafe-hashes''. Either the 'unsafe-inline' keyword, a hash ('sha256-9PK+x51HIBJTF8W3h1GfrMo58ngBW77+9GoJi1XM6sw='), or a nonce ('nonce-...') is required to enable inline execution. The action has been blocked.

   - Right: a row for Style attributes, since the message names `style-src-attr`. README.md says
     that a mended policy allows every ticked row.
   - Seen: a row for Inline styles. The hash is added to `style-src-elem`, with no note, and Chromium
     still blocks the attribute under the mended policy. With `style-src 'self' 'unsafe-inline'` in
     place of the first directive, and another hash in the second, the row says "Already allowed".

2. **A bare policy loses its first directives if it has the header's name as a word.**
   - Input: `default-src 'self'; report-to content-security-policy; img-src 'none'`, and the script
     `https://evil.example/a.js`.
   - Right: three directives, and the script is blocked, as it is with `report-to csp`. An endpoint
     may have any name.
   - Seen: one directive, `img-src 'none'`, and "This script is allowed". There's no warning or
     skipped line, and a link has only that directive. Without the `img-src`, no policy is found.

3. **A meta tag that a browser ignores is said to be enforced.**
   - Input: this page, and the script `https://evil.example/a.js`:

         <!doctype html><html><head><div>x</div><meta http-equiv="Content-Security-Policy" content="default-src 'none'"></head><body></body></html>

   - Right: no policy. A stray `<div>` or a tracking `<img>` ends the head, so the tag is in the
     body, where README.md says that nothing gives a policy. Chromium says that it's "outside the
     document's <head>", and ignores it.
   - Seen: one policy, and "This script is blocked". The same goes for a tag inside `<noscript>`,
     which Chromium also ignores while scripts are on.

4. **An indented HAR file freezes the page for over a minute.**
   - Input: a HAR file indented by two spaces, as a browser saves it, in the policy box. Each entry
     has 20 request headers, 21 response headers and a body of 10 KB.
   - Right: a few seconds. The same 500 entries on one line take 1.6 s.
   - Seen: 100 entries (1.4 MB) take 4 s, 300 (4.1 MB) take 32 s, and 500 (6.9 MB) take 85 s. A
     reload with the 300 took 32 s again.

5. **After a large paste, a reload brings back older work with no warning.**
   - Input: type the policy `img-src https://old.example` and the site `https://old.example`. Paste a
     HAR file with a body of 6 MB over the policy, change the site, and reload.
   - Right: the new work, since README.md says that a tab keeps it over a reload. Failing that, a
     warning such as violations get.
   - Seen: no warning, and then the old policy and the old site.

6. **Two policy headers in Chromium's JSON become one wrong policy.**
   - Input: `{"content-security-policy":"frame-ancestors 'self'\ndefault-src 'self'"}`, and the script
     `https://evil.example/a.js`. That's how the DevTools protocol's `Network.responseReceived` gave
     a page's two headers, joined by `\n`.
   - Right: two policies, and the script is blocked, as it was in Chromium.
   - Seen: the one directive `frame-ancestors 'self' default-src 'self'`, with a semicolon said to
     be missing, and "This script is allowed".

7. **Apache's `expr=` is read as part of the first directive's name.**
   - Input: `Header set Content-Security-Policy "expr=default-src 'self'; img-src *"`, and the script
     `https://evil.example/a.js`. The prefix is Apache's way to compute a value, such as a nonce.
   - Right: the script is blocked, since Apache doesn't send the prefix. Apache wasn't here to try.
   - Seen: `expr=default-src` is marked as unknown, and "This script is allowed".

### For the owner to decide

Each of these was seen and could hurt a user, though README.md names it or it looks deliberate.

- **Only a HAR file's last response counts,** and that's seldom the page's. With an advert's frame
  last, the page's `default-src 'self'` is skipped, and any script is said to be allowed.
- **Config lines that never apply together are enforced together, with no warning.** That goes for
  two nginx `location` blocks, and for a `Header setifempty` after a `Header set`.
- **A variable beside written directives gets no warning about variables.** In
  `add_header Content-Security-Policy "$base; img-src *";` it's only marked as an unknown directive,
  and any script is said to be allowed.
- **A response's body can change the answer.** A `Content-Security-Policy:` line in a text body is a
  second policy. In HTML with no `</body>`, a meta tag in the body counts, and a line that begins
  `HTTP/1.1 200` drops the real policy.
- **curl's progress meter can hide a status line** by running into it, and then a redirect's policy
  counts too.
- **A stray line joins the policy above it.** Below `Content-Security-Policy: script-src 'self'`,
  `% curl -I https://evil.example` allows that host's scripts. `Authorization Bearer abc.def.ghi`
  reads as three hosts, and goes into a link with no question.
- **A link has the site and the tested address as they were typed,** with any `user:password@` or
  `?token=…`, and with no question.
- **A wildcard can be wider than the service.** Three `github.io` hosts give `https://*.github.io`,
  with the usual note. And `admin.m.example:8443` keeps its own entry, yet widens
  `*.tile.m.example` to `*.m.example`.
