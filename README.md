# Power Link Ramp Allowance

An HTTP service that shares an undersea power link's ramp limit among traders. SPEC.md describes it.
