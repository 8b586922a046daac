# Unbricking the Kiln

A one-button game in a web page, written in Stet. SPEC.md has the brief.
