# What the center's server has to offer
Every call has `Authorization: Bearer TOKEN`, and every body is JSON. Ids and versions are whole numbers, and times are RFC 3339. Fields that aren't named here are ignored.

## Reading
| Call | Returns |
|-|-|
| `GET /volunteers` | a page of volunteers |
| `GET /volunteers/ID` | one volunteer, even a retired one |
| `GET /volunteers/ID/signups`, `…/hours`, `…/certificates` | a page of that volunteer's items |

A page is `{"items": […], "next": "CURSOR"}`. The next one is fetched by adding `?page=CURSOR`, and the last has a null `next`. An entry may be on two pages, but none may be skipped.

A volunteer has `id`, `version`, `retired`, `registered` and `updated`. These are text, and may be null or missing: `name`, `email`, `phone`, `address`, `birth_date` (as 1990-02-28) and `emergency_contact`. A birth date in any other form isn't refused, but it isn't compared with anyone's.

Every item has `id`, `version`, `volunteer` and `void`. A void item, such as a canceled sign-up, is still listed but doesn't count.

| Item | Its other fields |
|-|-|
| sign-up | `shift` (an id), `place`, `start`, `end` (not before the start), `attended` |
| hours | `shift` (null for work outside any shift), `date` (as 2027-01-04), `minutes` (0 or more) |
| certificate | `course` |

## Writing
| Call | Fields that it may set |
|-|-|
| `PATCH /signups/ID`, `/hours/ID`, `/certificates/ID` | `volunteer` and `void` |
| `PATCH /volunteers/ID` | `retired`, and the six text fields, which null clears |

Each has the version that was read, as in `If-Match: "7"`. **The server has to answer 412, and change nothing, if that's no longer the version.** Every change raises the version, whoever makes it, and so does a PATCH of `{}`. That's how a later run cancels a write that may still be on its way. A PATCH of a volunteer may change its `updated`. A read has to show every change that the server has confirmed.

The server may refuse a change with 409 or 422. It has to let items move away from a retired volunteer, and let a retired volunteer come back. Nothing is ever created or deleted.
