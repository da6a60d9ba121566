# lot  weld  procedure  welders
KP-01  W1    WPS-1  Ann
KP-01  W2    WPS-1  Ann
KP-01  W3    WPS-1  Ann
KP-01  W4    WPS-1  Ann
KP-01  W5    WPS-1  Ann
KP-01  W6    WPS-1  Ann Bo
KP-01  W7    WPS-1  Bo
KP-01  W8    WPS-1  Bo
KP-01  W9    WPS-1  Bo
KP-01  W10   WPS-2  Bo
KP-01  W11   WPS-2  Bo
KP-01  W12   WPS-2  Bo
KP-02  W13   WPS-1  Cy
KP-02  W14   WPS-1  Cy
KP-02  W15   WPS-1  Cy
KP-02  W16   WPS-1  Cy
