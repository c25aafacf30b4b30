# Moving business phone numbers

An HTTP service that moves a company's phone numbers from one carrier to another. SPEC.md has the
brief.
