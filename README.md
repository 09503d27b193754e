# Lost Keys and Cylinders

An HTTP service that keeps the register of an apartment building's keys and locks. See SPEC.md.
