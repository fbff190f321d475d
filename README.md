# Don't Touch That Dial

A drafting game for offshore radio stations, played over TCP. SPEC.md describes it.
