# What inline code Chromium lets through. overview.tests holds the rows to this list, and
# slow/chromium_inline.mjs holds Chromium to it. A line has the outcomes for an inline script, an
# event handler, eval(), an inline style and a style attribute, and then policies as in
# browser_cases.txt. "marked" needs a nonce or a hash, and "trusted" has to be added by a script,
# or for eval() pass a Trusted Types policy. 'sha256-HASH' stands for the hashes of the page's code.

# Every mix of the five entries that affect each other.
none none none none none | default-src
all all none all all | default-src 'unsafe-inline'
marked none none marked none | default-src 'nonce-abc'
marked none none marked none | default-src 'sha256-HASH'
none none none none none | default-src 'unsafe-hashes'
trusted none none none none | default-src 'strict-dynamic'
marked none none marked none | default-src 'unsafe-inline' 'nonce-abc'
marked none none marked none | default-src 'unsafe-inline' 'sha256-HASH'
all all none all all | default-src 'unsafe-inline' 'unsafe-hashes'
trusted none none none none | default-src 'unsafe-inline' 'strict-dynamic'
marked none none marked none | default-src 'nonce-abc' 'sha256-HASH'
marked none none marked none | default-src 'nonce-abc' 'unsafe-hashes'
marked none none marked none | default-src 'nonce-abc' 'strict-dynamic'
marked marked none marked marked | default-src 'sha256-HASH' 'unsafe-hashes'
marked none none marked none | default-src 'sha256-HASH' 'strict-dynamic'
trusted none none none none | default-src 'unsafe-hashes' 'strict-dynamic'
marked none none marked none | default-src 'unsafe-inline' 'nonce-abc' 'sha256-HASH'
marked none none marked none | default-src 'unsafe-inline' 'nonce-abc' 'unsafe-hashes'
marked none none marked none | default-src 'unsafe-inline' 'nonce-abc' 'strict-dynamic'
marked marked none marked marked | default-src 'unsafe-inline' 'sha256-HASH' 'unsafe-hashes'
marked none none marked none | default-src 'unsafe-inline' 'sha256-HASH' 'strict-dynamic'
trusted none none none none | default-src 'unsafe-inline' 'unsafe-hashes' 'strict-dynamic'
marked marked none marked marked | default-src 'nonce-abc' 'sha256-HASH' 'unsafe-hashes'
marked none none marked none | default-src 'nonce-abc' 'sha256-HASH' 'strict-dynamic'
marked none none marked none | default-src 'nonce-abc' 'unsafe-hashes' 'strict-dynamic'
marked marked none marked marked | default-src 'sha256-HASH' 'unsafe-hashes' 'strict-dynamic'
marked marked none marked marked | default-src 'unsafe-inline' 'nonce-abc' 'sha256-HASH' 'unsafe-hashes'
marked none none marked none | default-src 'unsafe-inline' 'nonce-abc' 'sha256-HASH' 'strict-dynamic'
marked none none marked none | default-src 'unsafe-inline' 'nonce-abc' 'unsafe-hashes' 'strict-dynamic'
marked marked none marked marked | default-src 'unsafe-inline' 'sha256-HASH' 'unsafe-hashes' 'strict-dynamic'
marked marked none marked marked | default-src 'nonce-abc' 'sha256-HASH' 'unsafe-hashes' 'strict-dynamic'
marked marked none marked marked | default-src 'unsafe-inline' 'nonce-abc' 'sha256-HASH' 'unsafe-hashes' 'strict-dynamic'

# Other entries, and the fallbacks.
all all all all all | img-src 'none'
none none none none none | default-src * 'self' data:
none none all none none | default-src 'unsafe-eval'
marked none all marked none | default-src 'UNSAFE-EVAL' 'nonce-abc' 'strict-dynamic'
none none none none none | default-src 'wasm-unsafe-eval' 'report-sample' 'inline-speculation-rules'
none none none none none | default-src unsafe-inline unsafe-eval
all all none all all | default-src 'none' 'unsafe-inline'
all all none all all | default-src 'unsafe-inline' 'nonce-{id}' 'sha1-abc'
all all none all all | default-src 'unsafe-inline' 'nonce-abc==='
all all none all all | default-src 'unsafe-inline' 'sha256-a' 'sha384-abc==' 'sha512-abcd='
trusted none none all all | script-src 'unsafe-inline' 'strict-dynamic'; style-src 'unsafe-inline' 'strict-dynamic'
all none all all none | script-src-attr 'unsafe-inline' 'strict-dynamic'; style-src-attr 'unsafe-inline' 'nonce-abc'
trusted all all marked all | script-src-elem 'unsafe-inline' 'strict-dynamic'; style-src-elem 'sha256-HASH'
all all all none none | default-src 'none'; script-src 'unsafe-inline' 'unsafe-eval'
none none none all all | default-src 'none'; style-src 'unsafe-inline' 'unsafe-eval'
none none none none none | default-src 'unsafe-inline' 'unsafe-eval'; script-src; style-src
all none none none all | default-src 'none'; script-src-elem 'unsafe-inline' 'unsafe-eval'; style-src-attr 'unsafe-inline'
none all none all none | default-src 'none'; script-src-attr 'unsafe-inline' 'unsafe-eval'; style-src-elem 'unsafe-inline'
none none none all all | script-src 'none'; script-src 'unsafe-inline'

# Sandboxes, meta tags, report-only policies and several policies.
none none none all all | sandbox
all all all all all | sandbox allow-scripts
none none none all all | sandbox; default-src 'unsafe-inline' 'unsafe-eval'
all all all all all | meta sandbox
marked none none marked none | meta default-src 'nonce-abc'
all all all all all | meta report-only default-src 'none'
all all all all all | report-only default-src 'none'; sandbox
marked none none marked none | default-src 'nonce-abc' + report-only default-src 'unsafe-inline'
marked none none all all | default-src 'unsafe-inline' 'unsafe-eval' + meta script-src 'nonce-abc'

# 'trusted-types-eval', and each way to fail to require Trusted Types. Once they are required,
# Chromium runs more than the row says, so README.md has those cases.
none none none all all | script-src 'self' 'trusted-types-eval'
none none all all all | script-src 'unsafe-eval' 'trusted-types-eval'
none none none all all | script-src 'self'; require-trusted-types-for 'script'
none none none all all | script-src 'trusted-types-eval' + report-only require-trusted-types-for 'script'
none none none all all | script-src 'trusted-types-eval'; require-trusted-types-for
none none none all all | script-src 'trusted-types-eval'; require-trusted-types-for script
none none none all all | script-src 'trusted-types-eval'; require-trusted-types-for 'SCRIPT'
none none none all all | script-src 'trusted-types-eval'; require-trusted-types-for; require-trusted-types-for 'script'
none none none all all | script-src 'trusted-types-eval'; trusted-types default
