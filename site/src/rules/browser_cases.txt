# What Chromium does. trial.tests holds the rules to this list, and slow/chromium.mjs holds
# Chromium to it. A line is: outcome | kind | policies | address | how the request is made.
# A "+" separates policies. Each is an enforced header, unless it begins "meta" or "report-only".
# Don't record a redirect to http: the script's redirects aren't upgraded, as a real server's are.

site https://shop.example
allowed | image | default-src 'self' | https://shop.example/a
blocked | image | default-src 'self' | https://www.shop.example/a
blocked | image | default-src 'self' | https://shop.example:8443/a
blocked | image | default-src 'self'; img-src a.example | https://shop.example/a
blocked | image | default-src *; img-src | https://shop.example/a
blocked | image | img-src a.example; IMG-SRC b.example | https://b.example/a
allowed | image | img-src a.example; img-src 'none' | https://a.example/a
blocked | image | img-src a.example, img-src b.example | https://a.example/a
allowed | image | img-src a.example, default-src https: | https://a.example/a
allowed | image | img-src 'none' a.example | https://a.example/a
blocked | image | img-src *.a.example | https://a.example/a
blocked | image | img-src *.a.example | https://ba.example/a
allowed | image | img-src *.A.example | https://c.b.a.example/a
blocked | image | img-src *a.example | https://ba.example/a
blocked | image | img-src a_b.example | https://a_b.example/a
blocked | image | img-src a.example | https://a.example./a
allowed | image | img-src a.example. | https://a.example./a
allowed | image | img-src 192.0.2.1 | https://192.0.2.1/a
blocked | image | img-src self | https://shop.example/a
blocked | image | img-src 'a.example' | https://a.example/a
allowed | image | img-src ‘self’ | https://a.example/a
allowed | image | img-src ‘self’; img-src 'none' | https://a.example/a
allowed | image | img-src: 'none' | https://a.example/a
allowed | image | img-src * | https://a.example:8443/a
blocked | image | img-src https://* | https://a.example:8443/a
allowed | image | img-src a.example:* | https://a.example:8443/a
allowed | image | img-src a.example:443 | https://a.example/a
blocked | image | img-src a.example:8443 | https://a.example/a
blocked | image | img-src a.example:80 | https://a.example/a
allowed | image | img-src http: | https://a.example:8443/a
allowed | image | img-src http://a.example | https://a.example/a
allowed | image | img-src http://a.example:80 | https://a.example/a
allowed | image | img-src http://a.example:443 | https://a.example/a
allowed | image | img-src http://a.example:* | https://a.example:8443/a
blocked | image | img-src http://a.example:8443 | https://a.example:8443/a
allowed | image | img-src https://a.example | http://a.example/a
blocked | image | img-src * | data:image/png,a
allowed | image | img-src data: | data:image/png,a
allowed | image | img-src data://* | data:image/png,a
blocked | image | img-src * 'self' | blob:https://shop.example/1
allowed | image | img-src blob: | blob:https://shop.example/1
allowed | image | img-src a.example/b/ | https://a.example/b/c/d?e
blocked | image | img-src a.example/b/ | https://a.example/b
blocked | image | img-src a.example/b | https://a.example/b/c
blocked | image | img-src a.example/b | https://a.example/B
allowed | image | img-src a.example/%62?c | https://a.example/b?d
blocked | image | img-src a.example/b/ | https://a.example/b/../c
allowed | image | img-src a.example/b/ | https://a.example/b%2Fc
allowed | image | img-src 'self' a.example/b/ | https://a.example/c | redirected
blocked | image | img-src 'self' a.example/b/ | https://b.example/b/ | redirected
allowed | image | default-src 'self' 'strict-dynamic' | https://shop.example/a
allowed | script | script-src https:; upgrade-insecure-requests | http://a.example/a
allowed | script | script-src 'none'; script-src-elem a.example | https://a.example/a
allowed | script | script-src 'nonce-abc' | https://a.example/a | nonce abc
blocked | script | script-src 'nonce-abc' | https://a.example/a | nonce ABC
allowed | script | script-src 'nonce-abc' a.example | https://a.example/a
blocked | script | script-src 'strict-dynamic' a.example | https://a.example/a
allowed | script | script-src 'strict-dynamic' | https://a.example/a | added
allowed | script | default-src 'strict-dynamic' | https://a.example/a | added
blocked | script | script-src 'self' | https://a.example/a | added
allowed | script | script-src 'sha256-47DEQpj8HBSa-_TImW-5JCeuQeRkm5NMpJWZG3hSuFU=' | https://a.example/a | integrity sha256-47DEQpj8HBSa+/TImW+5JCeuQeRkm5NMpJWZG3hSuFU=
blocked | script | script-src 'sha256-47DEQpj8HBSa+/TImW+5JCeuQeRkm5NMpJWZG3hSuFU=' | https://a.example/a
allowed | style | default-src 'nonce-abc' | https://a.example/a | nonce abc
blocked | style | style-src *; style-src-elem 'self' | https://a.example/a
blocked | font | default-src *; font-src 'self' | https://a.example/a
blocked | media | default-src 'self' | https://a.example/a
allowed | connection | connect-src 'self' | wss://shop.example/a
allowed | connection | connect-src * | wss://a.example/a
blocked | connection | connect-src a.example | wss://a.example/a
blocked | connection | connect-src https: | wss://a.example/a
allowed | connection | connect-src ws://a.example | wss://a.example/a
blocked | connection | connect-src wss://a.example | https://a.example/a
allowed | frame | default-src 'none'; child-src a.example | https://a.example/a
blocked | frame | child-src a.example; frame-src 'self' | https://a.example/a
blocked | frame | frame-src a.example/b/ | https://a.example/a
allowed | frame | frame-src https:; upgrade-insecure-requests | http://a.example/a
blocked | worker | default-src 'self'; script-src a.example | https://shop.example/a
allowed | worker | script-src 'none'; child-src 'self' | https://shop.example/a
allowed | worker | script-src 'strict-dynamic' | https://shop.example/a
allowed | worker | worker-src 'strict-dynamic' | https://shop.example/a
blocked | object | default-src 'self' | https://a.example/a
allowed | form | default-src 'none' | https://a.example/a
blocked | form | form-action 'self' | https://a.example/a
allowed | form | form-action https:; upgrade-insecure-requests | http://a.example/a
allowed | base | default-src 'none' | https://a.example/a
blocked | base | base-uri 'self' | https://a.example/a
allowed | ancestor | default-src 'none' | https://a.example/a
allowed | ancestor | frame-ancestors a.example | https://a.example/a
blocked | ancestor | frame-ancestors a.example/a | https://a.example/a
blocked | ancestor | frame-ancestors 'self' | https://a.example/a

site http://shop.example
allowed | image | img-src 'self' | https://shop.example/a
allowed | image | img-src a.example | http://a.example/a
allowed | image | img-src a.example | https://a.example/a
blocked | image | img-src a.example:8443 | https://a.example:8443/a
blocked | image | img-src https://a.example | http://a.example/a
allowed | connection | connect-src 'self' | ws://shop.example/a
allowed | connection | connect-src 'self' | wss://shop.example/a

site http://shop.example:3000
allowed | image | img-src 'self' | http://shop.example:3000/a
blocked | image | img-src 'self' | http://shop.example/a
allowed | image | img-src 'self' | https://shop.example:3000/a
blocked | image | img-src shop.example | http://shop.example:3000/a
allowed | connection | connect-src 'self' | ws://shop.example:3000/a

# Manifests and mixed content.
site https://shop.example
blocked | manifest | default-src 'self' | https://a.example/a
allowed | manifest | default-src 'none'; manifest-src a.example | https://a.example/a
mixed | script | script-src * | http://a.example/a
mixed | frame | frame-src * | http://a.example/a
mixed | image | img-src * | http://192.0.2.1/a
allowed | image | img-src *; block-all-mixed-content | http://a.example/a

# Sandboxes.
sandboxed | script | sandbox | https://a.example/a
sandboxed | script | script-src 'nonce-abc'; sandbox allow-forms allow-same-origin | https://a.example/a | nonce abc
sandboxed | script | sandbox 'allow-scripts' | https://a.example/a
sandboxed | script | sandbox; sandbox allow-scripts | https://a.example/a
sandboxed | script | sandbox allow-scripts + sandbox allow-forms | https://a.example/a
allowed | script | sandbox ALLOW-SCRIPTS | https://a.example/a
allowed | script | sandbox allow-typo allow-scripts; sandbox | https://a.example/a
allowed | script | sandbox ‘allow-forms’ | https://a.example/a
allowed | script | script-src 'self'; sandbox allow-scripts | https://shop.example/a
blocked | script | script-src 'self'; sandbox allow-scripts | https://a.example/a
sandboxed | form | sandbox allow-scripts | https://a.example/a
allowed | form | sandbox allow-forms | https://a.example/a
sandboxed | object | sandbox | https://a.example/a.pdf
sandboxed | object | object-src *; sandbox allow-scripts allow-same-origin | https://a.example/A.PDF?b
allowed | object | sandbox | https://a.example/a
allowed | object | sandbox | https://a.example/a.svg
blocked | object | object-src 'self'; sandbox | https://a.example/a
allowed | image | img-src 'self'; sandbox | https://shop.example/a
allowed | style | sandbox | https://a.example/a
allowed | frame | sandbox | https://a.example/a
allowed | media | sandbox | https://a.example/a
allowed | font | sandbox | https://a.example/a
allowed | manifest | sandbox allow-same-origin | https://a.example/a
allowed | connection | connect-src 'self'; sandbox allow-scripts | https://shop.example/a
allowed | worker | sandbox allow-scripts allow-same-origin | https://shop.example/a
allowed | ancestor | frame-ancestors 'self'; sandbox | https://shop.example/a

# Meta tags.
blocked | image | meta default-src 'self' | https://a.example/a
allowed | image | meta default-src &#39;self&#39; | https://shop.example/a
blocked | image | meta img-src a.example, img-src b.example | https://a.example/a
blocked | image | img-src 'self' + meta img-src * | https://a.example/a
blocked | image | img-src * + meta img-src 'self' | https://a.example/a
blocked | image | meta img-src * + meta img-src 'self' | https://a.example/a
allowed | image | meta img-src ‘self’ | https://a.example/a
allowed | image | meta img-src ‘self’; img-src 'none' | https://a.example/a
allowed | image | meta img-src a.example; IMG-SRC 'none' | https://a.example/a
blocked | image | meta img-src *.a.example | https://a.example/a
allowed | image | meta img-src: 'none' | https://a.example/a
allowed | image | meta img-src &quot;self&quot; a.example | https://a.example/a
allowed | image | meta img-src a.example = | https://a.example/a
allowed | image | meta report-only img-src 'none' | https://a.example/a
allowed | script | meta sandbox | https://a.example/a
allowed | script | meta script-src https:; upgrade-insecure-requests | http://a.example/a
blocked | frame | meta child-src 'self' | https://a.example/a
blocked | form | meta form-action 'self' | https://a.example/a
blocked | base | meta base-uri 'self' | https://a.example/a
allowed | ancestor | meta frame-ancestors 'none' | https://a.example/a

# Report-only policies.
reported | image | report-only default-src 'self' | https://a.example/a
allowed | image | report-only img-src a.example | https://a.example/a
reported | image | img-src * + report-only img-src 'none' | https://a.example/a
blocked | image | img-src 'none' + report-only img-src * | https://a.example/a
reported | image | report-only img-src *, img-src 'none' | https://a.example/a
reported | image | report-only img-src https: | http://a.example/a
reported | script | report-only script-src 'strict-dynamic' a.example | https://a.example/a
allowed | script | report-only script-src 'nonce-abc' | https://a.example/a | nonce abc
allowed | script | report-only sandbox | https://a.example/a
mixed | script | report-only upgrade-insecure-requests | http://a.example/a
reported | script | upgrade-insecure-requests + report-only script-src https: | http://a.example/a
reported | frame | upgrade-insecure-requests + report-only frame-src https: | http://a.example/a
reported | connection | upgrade-insecure-requests + report-only connect-src https: | http://a.example/a
reported | style | upgrade-insecure-requests + report-only style-src https: | http://a.example/a
reported | font | upgrade-insecure-requests + report-only font-src https: | http://a.example/a
reported | media | upgrade-insecure-requests + report-only media-src https: | http://a.example/a
allowed | connection | upgrade-insecure-requests; connect-src wss: | ws://a.example/a
allowed | font | upgrade-insecure-requests; font-src https: | http://a.example/a
allowed | style | upgrade-insecure-requests; style-src https: | http://a.example/a
allowed | manifest | upgrade-insecure-requests; manifest-src https: | http://a.example/a
reported | frame | report-only frame-src 'none' | https://a.example/a
reported | form | report-only form-action 'none' | https://a.example/a
reported | base | report-only base-uri 'none' | https://a.example/a
reported | ancestor | report-only frame-ancestors 'none' | https://a.example/a

# Some requests are tested before they're upgraded as well, and some only afterward.
blocked | media | media-src https: | http://a.example/a
allowed | media | media-src http: | http://a.example/a
blocked | media | upgrade-insecure-requests; media-src https: | http://a.example/a
blocked | media | upgrade-insecure-requests; media-src http://a.example:8080 | http://a.example:8080/a
blocked | connection | upgrade-insecure-requests; connect-src https: | http://a.example/a
allowed | connection | upgrade-insecure-requests; connect-src http: | http://a.example/a
blocked | connection | upgrade-insecure-requests; connect-src http://a.example:8080 | http://a.example:8080/a
blocked | object | upgrade-insecure-requests; object-src https: | http://a.example/a
mixed | object | upgrade-insecure-requests; object-src http: | http://a.example/a
allowed | form | upgrade-insecure-requests + report-only form-action https: | http://a.example/a
allowed | connection | upgrade-insecure-requests + report-only connect-src wss: | ws://a.example/a

site http://shop.example
blocked | object | upgrade-insecure-requests; object-src https: | http://a.example/a
allowed | object | upgrade-insecure-requests; object-src http: | http://a.example/a

# An object is tested as a frame too, unless it's a picture. That test comes after any upgrade.
site https://shop.example
blocked | object | default-src 'self'; object-src https://docs.example | https://docs.example/a.pdf
blocked | object | default-src 'self'; object-src https://docs.example | https://docs.example/a.svg
blocked | object | default-src 'self'; object-src https://docs.example | https://docs.example/get
allowed | object | default-src 'self'; object-src https://docs.example | https://docs.example/a.PNG
allowed | object | default-src 'self'; object-src https://docs.example | https://docs.example/a.jpg?v=1
allowed | object | default-src 'self'; object-src https://docs.example; child-src https://docs.example | https://docs.example/a.pdf
allowed | object | default-src 'self'; object-src https://docs.example; child-src https://docs.example | https://docs.example/a.svg
allowed | object | default-src 'self'; object-src https://docs.example; child-src https://docs.example | https://docs.example/get
allowed | object | default-src 'self'; object-src https://docs.example; child-src https://docs.example | https://docs.example/a.PNG
allowed | object | default-src 'self'; object-src https://docs.example; child-src https://docs.example | https://docs.example/a.jpg?v=1
allowed | object | object-src https://docs.example | https://docs.example/a.pdf
blocked | object | frame-src 'none' | https://docs.example/a.pdf
blocked | object | frame-src 'none' | https://docs.example/get?a.png
allowed | object | frame-src 'none' | https://docs.example/a.png
allowed | object | frame-src 'none' | https://docs.example/a.jpeg
allowed | object | frame-src 'none' | https://docs.example/a.gif
allowed | object | frame-src 'none' | https://docs.example/a.webp
blocked | object | object-src 'none'; frame-src * | https://docs.example/a.pdf
blocked | object | object-src * + child-src 'self' | https://docs.example/a.pdf
reported | object | report-only frame-src 'none' | https://docs.example/a.pdf
site http://shop.example
allowed | object | upgrade-insecure-requests; object-src http:; frame-src https: | http://a.example/a
blocked | object | upgrade-insecure-requests; object-src http:; frame-src http://a.example:8080 | http://a.example:8080/a
reported | object | upgrade-insecure-requests + report-only frame-src https: | http://a.example/a

# Addresses that fetch nothing. The page gives no verdict where their kind's directive has no say.
site https://shop.example
allowed | frame | default-src 'none' | about:blank
allowed | frame | frame-src 'none' | about:srcdoc
allowed | object | default-src 'none' | about:blank
allowed | frame | frame-src 'none' | javascript:void(0)
allowed | frame | default-src 'unsafe-inline' | javascript:void(0)
blocked | frame | default-src 'self'; frame-src javascript: | javascript:void(0)
blocked | frame | default-src * | data:text/plain,a
blocked | form | form-action * | javascript:void(0)
blocked | base | base-uri 'none' | about:blank
blocked | script | default-src 'none' | about:blank
blocked | style | default-src 'none' | about:blank
blocked | image | default-src 'none' | about:blank
blocked | font | default-src 'none' | about:blank
blocked | media | default-src 'none' | about:blank
blocked | connection | default-src 'none' | about:blank

# A policy and an integrity attribute each have their own rules for spelling a hash.
allowed | script | script-src 'sha256-47DEQpj8HBSa+/TImW+5JCeuQeRkm5NMpJWZG3hSuFU' | https://a.example/a | integrity sha256-47DEQpj8HBSa+/TImW+5JCeuQeRkm5NMpJWZG3hSuFU=
blocked | script | script-src 'sha256-47DEQpj8HBSa+/TImW+5JCeuQeRkm5NMpJWZG3hSuFU==' | https://a.example/a | integrity sha256-47DEQpj8HBSa+/TImW+5JCeuQeRkm5NMpJWZG3hSuFU=
allowed | script | script-src 'SHA256-47DEQpj8HBSa+/TImW+5JCeuQeRkm5NMpJWZG3hSuFU=' | https://a.example/a | integrity sha256-47DEQpj8HBSa+/TImW+5JCeuQeRkm5NMpJWZG3hSuFU=
allowed | script | script-src 'sha-256-47DEQpj8HBSa+/TImW+5JCeuQeRkm5NMpJWZG3hSuFU=' | https://a.example/a | integrity sha256-47DEQpj8HBSa+/TImW+5JCeuQeRkm5NMpJWZG3hSuFU=
allowed | script | script-src 'sha256-47DEQpj8HBSa+/TImW+5JCeuQeRkm5NMpJWZG3hSuFU=' | https://a.example/a | integrity sha256-47DEQpj8HBSa+/TImW+5JCeuQeRkm5NMpJWZG3hSuFU
allowed | script | script-src 'sha256-47DEQpj8HBSa+/TImW+5JCeuQeRkm5NMpJWZG3hSuFU=' | https://a.example/a | integrity sha256-47DEQpj8HBSa+/TImW+5JCeuQeRkm5NMpJWZG3hSuFU==
blocked | script | script-src 'sha256-47DEQpj8HBSa+/TImW+5JCeuQeRkm5NMpJWZG3hSuFU=' | https://a.example/a | integrity SHA256-47DEQpj8HBSa+/TImW+5JCeuQeRkm5NMpJWZG3hSuFU=
allowed | script | script-src 'sha256-47DEQpj8HBSa+/TImW+5JCeuQeRkm5NMpJWZG3hSuFU=' | https://a.example/a | integrity sha-256-47DEQpj8HBSa+/TImW+5JCeuQeRkm5NMpJWZG3hSuFU=
allowed | script | script-src 'sha256-47DEQpj8HBSa+/TImW+5JCeuQeRkm5NMpJWZG3hSuFU=' | https://a.example/a | integrity sha256-47DEQpj8HBSa+/TImW+5JCeuQeRkm5NMpJWZG3hSuFU=?a
